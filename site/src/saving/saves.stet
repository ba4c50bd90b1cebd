// Loads and saves the game, hears of other tabs' saves, and warns if there's no room. In this
// folder, a `key` always stands for a puzzle, and a `name` is what the browser stores a text under.
import storage
import widgets/toasts
import ../rules/coloring { Coloring }
import ../rules/puzzle { Origin, greenhouse }
import ../rules/session { Saved }
import ../rules/trail { Trail }
import ./records
import ./trails

live coloring_slot = storage.slot("coloring", greenhouse.coloring, shows_notice: false)

pub live greenhouse_coloring = @coloring_slot.value

pub fn choose_coloring(choice: Coloring) { @coloring_slot.set(choice) }

pub fn best_score(origin: Origin) -> Int { records.best(origin.key()) }

pub fn load(origin: Origin) -> Saved {
  key = origin.key()
  Saved { copies: records.copies(key), trail: trails.load(key) }
}

// The same, once it has taken in what other tabs have saved of every puzzle.
pub fn load_afresh(origin: Origin) -> Saved {
  records.read_again()
  load(origin)
}

pub helper other_tabs(on.save) {
  live watch = storage.watch("", on.outside_change: on.save())
}

// The trail's copies match by `percent`. Returns what's now saved, which may have fewer steps.
pub fn save(origin: Origin, trail: Trail, percent: Int) -> Saved {
  store(origin.key(), trail, percent)
  load(origin)
}

// Stores a puzzle's trail, and then its record. Until both fit, other puzzles' trails give way, and
// then this one's oldest steps.
fn store(key: Str, take trail: Trail, percent: Int) {
  // A browser has no lock on its storage, so a text that two puzzles shared could lose either's
  // save.
  claim before Storage.set(_, name, text) {
    name == "progress/" + key
      or name == "trail/" + key
      or (name.starts_with("trail/") and text is none)
  }

  while not (trails.store(key, trail) and records.store(key, trail.copies, percent)) {
    if trails.drop_another(key) { continue }
    if trail.steps.size <= 1 {
      trails.drop(key)
      _ = records.store(key, trail.copies, percent)
      return
    }

    _ = trail.steps.remove(0)
  }
}

task warn_while_unsaved {
  run while not records.is_all_saved or @coloring_slot.has_failed

  warning = "Your changes couldn't be saved on this device."
  _ = await toasts.show_with_button(warning, "OK", kind: :error, duration: 0s)
}
