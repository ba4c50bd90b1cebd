// A puzzle's trail has its steps to undo, and is stored as "trail/KEY". That's apart from its
// record, so a trail can be dropped or damaged without touching any copies or stars.
import json
import ../rules/trail { Trail }

const prefix = "trail/"

pub fn load(key: Str) -> Trail? {
  json.try_decode<Trail>(try Storage.get(:local, prefix + key))
}

// Says whether it found room.
pub fn store(key: Str, trail: Trail) -> Bool {
  Storage.set(:local, prefix + key, json.encode(trail))
}

pub fn drop(key: Str) { _ = Storage.set(:local, prefix + key, none) }

// Drops the trail of one puzzle other than this one, and says whether it could.
pub fn drop_another(key: Str) -> Bool {
  other =
    Storage.keys(:local).first_where(name => name.starts_with(prefix) and name != prefix + key)
  Storage.set(:local, other else return false, none)
}
