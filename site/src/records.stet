// Each puzzle's copies and best score are stored under a key of their own.
import json
import storage
import ./rules/arrangement { Arrangement }
import ./rules/journal { Journal }
import ./rules/progress { Progress, Record }

const prefix = "progress/"

live journal = storage.slot("journal", Journal())

// Each puzzle's stored text, as this tab last saw it.
var texts = stored_texts()

// This also has what couldn't be stored, until another tab saves that same puzzle.
pub var progress = first_progress()
var unsaved = Set<Text>()

pub live is_all_saved = @unsaved.is_empty()

// Takes in what other tabs have saved.
pub fn read_again() {
  @journal.read_again()
  @progress.journal = @journal.value
  read_records()
}

// Says whether it found room.
pub fn save(key: Str, copies: Arrangement, percent: Int) -> Bool {
  read_records()
  text = json.encode(@progress.note(key, copies, percent))
  if not Storage.set(:local, prefix + key, text) {
    @unsaved.add(key)
    return false
  }

  @texts[key] = text
  @unsaved.swap_remove(key)
  true
}

fn read_records() {
  before = replace(edit @texts, stored_texts())
  for key in before.keys() + @texts.keys() {
    if @texts.get(key) == before.get(key) { continue }
    take_in(edit @progress, key, @texts.get(key) else "")
    @unsaved.swap_remove(key)
  }
}

fn first_progress() -> Progress {
  var found = Progress { journal: @journal.value }
  for key, text in @texts { take_in(edit found, key, text) }
  found
}

// A record that's damaged counts as one that's missing.
fn take_in(edit known: Progress, key: Str, text: Str) {
  match json.try_decode<Record>(text) {
    some(record) => known.records[key] = record
    none => _ = known.records.swap_remove(key)
  }
}

fn stored_texts() -> Map<Text, Text> {
  var found = Map<Text, Text>()
  for name in Storage.keys(:local) {
    key = name.strip_prefix(prefix) else continue
    found[key] = Storage.get(:local, name) else continue
  }

  found
}
