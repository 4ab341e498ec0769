// Writes journals as earlier versions did.
import bytes { Bytes }
import server/wal
import ./notice { Notice }

data SavedPoll { feed: Text, notices: List<UndatedNotice>, keeps_every_link: Bool = true }
data UndatedNotice { route: Text, text: Text, target: Text? }

SavedPoll is Bytes

// Saves a poll in which "Lift open" replaces "Lift closed", as the version before dates did.
pub fn save_replacement(folder: Path) {
  notices = [UndatedNotice { route: "12", text: "Lift open", target: "Lift closed" }]
  var log = wal.open_blocking(folder, "notices", _ => true)
  log.append(bytes.encode(SavedPoll { feed: "rail", notices }))
}

// The records of the version in which an issue stayed down once one copy had ended or was stale.
data Record { event: Event }

pub type Event =
  | poll(feed: Text, notices: List<Notice>, arrived: Int)
  | logged(feed: Text)
  | ends(Int)
  | stale_after(Int?)

Record is Bytes {
  version = 2
  is_saved = true
  fn upgrade(take _old: SavedPoll) -> Record { Record { event: :ends(0) } }  // None is read.
}

pub fn save_events(folder: Path, events: [Event]) {
  var log = wal.open_blocking(folder, "notices", _ => true)
  for event in events { log.append(bytes.encode(Record { event })) }
}
