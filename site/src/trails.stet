// Each puzzle's trail is stored under a key of its own, apart from its record. So one can be
// dropped or damaged without touching any copies or stars.
import json
import ./rules/trail { Trail }

const prefix = "trail/"

pub fn load(key: Str) -> Trail? {
  json.try_decode<Trail>(try Storage.get(:local, prefix + key))
}

// Stores the trail, and then calls `save_progress`, which says whether it found room. Until both
// fit, other puzzles' trails give way, and then this one's oldest steps.
pub fn save(key: Str, take trail: Trail, save_progress: fn() -> Bool) {
  own = prefix + key
  while not (Storage.set(:local, own, json.encode(trail)) and save_progress()) {
    if drop_another(own) { continue }
    if trail.steps.size <= 1 {
      _ = Storage.set(:local, own, none)
      _ = save_progress()
      return
    }

    _ = trail.steps.remove(0)
  }
}

fn drop_another(own: Str) -> Bool {
  other = Storage.keys(:local).first_where(key => key.starts_with(prefix) and key != own)
  Storage.set(:local, other else return false, none)
}
