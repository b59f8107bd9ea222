// The one game that's kept in the browser. It isn't in a storage.slot, which would follow what
// other tabs save.
import ./rules/round { Round }

const storage_key = "game"

pub fn load() -> Round? { Round.from_text(try Storage.get(:local, storage_key)) }

pub fn save(round: Round) {
  claim Storage.set(area: :local, key: storage_key, value: round.to_text()) called

  // Best results are under another key, and can't be touched from here.
  claim before Storage.set(_, key, _) { key == storage_key }

  // An earlier moment would come back with letters missing or a hint forgiven, so it can't stay.
  if not Storage.set(:local, storage_key, round.to_text()) {
    _ = Storage.set(:local, storage_key, none)
  }
}
