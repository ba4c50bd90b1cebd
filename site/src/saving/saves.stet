// Loads and saves the game, and warns if it can't. In this folder, a `key` always stands for a
// puzzle, and a `name` is what the browser stores a text under.
import storage
import widgets/toasts
import ../rules/arrangement { Arrangement }
import ../rules/coloring { Coloring }
import ../rules/puzzle { Origin, greenhouse }
import ../rules/trail { Trail }
import ./records
import ./trails

live coloring_slot = storage.slot("coloring", greenhouse.coloring, shows_notice: false)

pub live greenhouse_coloring = @coloring_slot.value

pub fn choose_coloring(choice: Coloring) { @coloring_slot.set(choice) }

pub fn best_score(origin: Origin) -> Int { records.best(origin.key()) }

pub fn load(key: Str) -> (Arrangement?, Trail?) { (records.copies(key), trails.load(key)) }

pub fn read_again() { records.read_again() }

// Stores a puzzle's trail, and then its record. Until both fit, other puzzles' trails give way, and
// then this one's oldest steps.
pub fn store(key: Str, take trail: Trail, percent: Int) {
  // A browser has no lock on its storage, so a text that two puzzles shared could lose either's
  // save.
  claim before Storage.set(_, name, text) {
    name == "progress/" + key
      or name == "trail/" + key
      or (name.starts_with("trail/") and text is none)
  }

  while not (trails.store(key, trail) and records.store(key, trail.copies, percent)) {
    if trails.drop_another(key) { continue }
    if trail.steps.size <= 1 {
      trails.drop(key)
      _ = records.store(key, trail.copies, percent)
      return
    }

    _ = trail.steps.remove(0)
  }
}

task warn_while_unsaved {
  run while not records.is_all_saved or @coloring_slot.has_failed

  warning = "Your changes couldn't be saved on this device."
  _ = await toasts.show_with_button(warning, "OK", kind: :error, duration: 0s)
}
