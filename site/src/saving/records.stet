// A puzzle's record has its copies and its best score, and is stored as "progress/KEY".
import json
import storage
import ../rules/arrangement { Arrangement }
import ../rules/journal { Journal }
import ../rules/progress { Progress, Record }

const prefix = "progress/"

// What this tab knows of every puzzle's record. `progress` has what the stored `texts` say, except
// that for each `unsaved` puzzle it has the record that didn't fit.
type Cache { progress: Progress, texts: Map<Text, Text> = Map(), unsaved: Set<Text> = Set() }

live journal = storage.slot("journal", Journal())
var cache = Cache(@journal.value)

pub live is_all_saved = @cache.unsaved.is_empty()

// These two give the latest that this tab has read or made, even if it couldn't be stored.
pub fn copies(key: Str) -> Arrangement? { @cache.progress.copies(key) }
pub fn best(key: Str) -> Int { @cache.progress.best(key) }

// Takes in what other tabs have saved.
pub fn read_again() {
  @journal.read_again()
  @cache.progress.journal = @journal.value
  @cache.read_records()
}

// Says whether it found room.
pub fn store(key: Str, placed: Arrangement, percent: Int) -> Bool {
  @cache.read_records()
  text = json.encode(@cache.progress.update_record(key, placed, percent))
  if not Storage.set(:local, prefix + key, text) {
    @cache.unsaved.add(key)
    return false
  }

  @cache.texts[key] = text
  @cache.unsaved.swap_remove(key)
  true
}

fn Cache.new(older: Journal) -> Cache {
  var fresh = Cache { progress: Progress { journal: older } }
  fresh.read_records()
  fresh
}

// A text that has changed is another tab's save, so it replaces even a record that's unsaved.
fn Cache.read_records(edit self) {
  before = replace(edit @texts, stored_texts())
  for key in before.keys() + @texts.keys() {
    if @texts.get(key) == before.get(key) { continue }
    @unsaved.swap_remove(key)

    // A record that's damaged counts as one that's missing.
    match json.try_decode<Record>(@texts.get(key) else "") {
      some(record) => @progress.records[key] = record
      none => _ = @progress.records.swap_remove(key)
    }
  }
}

fn stored_texts() -> Map<Text, Text> {
  var found = Map<Text, Text>()
  for name in Storage.keys(:local) {
    key = name.strip_prefix(prefix) else continue
    found[key] = Storage.get(:local, name) else continue
  }

  found
}
