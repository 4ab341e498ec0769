// Writes journals as earlier versions did.
import bytes { Bytes }
import server/wal
import ./notice { Notice }

pub type Records = List<List<u8>>

pub fn save(folder: Path, records: Records) {
  var log = wal.open_blocking(folder, "notices", _ => true)
  for record in records { log.append(record) }
}

data SavedPoll { feed: Text, notices: List<UndatedNotice>, keeps_every_link: Bool = true }
data UndatedNotice { route: Text, text: Text, target: Text? }

SavedPoll is Bytes

// A poll in which "Lift open" replaces "Lift closed", as the version before dates saved it.
pub fn undated_replacement() -> Records {
  notices = [UndatedNotice { route: "12", text: "Lift open", target: "Lift closed" }]
  [bytes.encode(SavedPoll { feed: "rail", notices })]
}

// The records since notices have had dates, by the names that they have on the disk.
data Record { event: Event }

pub type Event =
  // From the versions in which an issue stayed down once one copy had ended or was stale.
  | poll(feed: Text, notices: List<Notice>, arrived: Int)
  | poll_with_late_ends(feed: Text, notices: List<Notice>, arrived: Int)
  | logged(feed: Text)
  | first_start(Int)
  | ends(Int)
  | ends_logged
  | stale_after(Int?)

Record is Bytes {
  version = 2
  is_saved = true
  fn upgrade(take _old: SavedPoll) -> Record { Record { event: :ends(0) } }  // None is read.
}

pub fn records_of(events: [Event]) -> Records {
  events.map(event => bytes.encode(Record { event }))
}
