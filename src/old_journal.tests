// Writes a journal as the version before dates did.
import bytes { Bytes }
import server/wal

data SavedPoll { feed: Text, notices: List<UndatedNotice>, keeps_every_link: Bool = true }
data UndatedNotice { route: Text, text: Text, target: Text? }

SavedPoll is Bytes

// Saves a poll in which "Lift open" replaces "Lift closed".
pub fn save_replacement(folder: Path) {
  notices = [UndatedNotice { route: "12", text: "Lift open", target: "Lift closed" }]
  var log = wal.open_blocking(folder, "notices", _ => true)
  log.append(bytes.encode(SavedPoll { feed: "rail", notices }))
}
