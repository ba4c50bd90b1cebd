// What the browser remembers of each puzzle: its latest arrangement, and its best score.
import json { Json }
import ./arrangement { Arrangement }
import ./journal { Journal }

// `supersedes` is what the journal had for the puzzle when this was made. If it has other copies
// now, an older page that was still open has saved them since.
pub data Record { copies: Arrangement, best: Int, supersedes: Arrangement? = none }
pub Record is Json { is_saved = true }

// Every puzzle's progress. The `records` are by their puzzles' keys.
pub data Progress { journal: Journal = Journal(), records: Map<Text, Record> = Map() }

pub fn Progress.copies(self, key: Str) -> Arrangement? {
  // What an earlier version saved still opens.
  claim if not @records.has(key) { result == @journal.copies(key) }

  older = @journal.copies(key)
  record = @records.get(key) else return older
  if older is none or older == record.supersedes { record.copies } else { older }
}

pub fn Progress.best(self, key: Str) -> Int {
  claim result >= @journal.best(key)

  max(@journal.best(key), @records.get(key)?.best else 0)
}

// Gives the puzzle a record of these copies, which match by `percent`, and returns it.
pub fn Progress.update_record(edit self, key: Str, copies: Arrangement, percent: Int) -> Record {
  claim @records.get(key) == result
  claim @copies(key) == some(copies)
  claim @best(key) == max(old @best(key), percent)

  // Playing one puzzle never costs the progress that was made on another.
  claim every other: Text {
    other == key or (@copies(other) == old @copies(other) and @best(other) == old @best(other))
  }

  record = Record { copies, best: max(@best(key), percent), supersedes: @journal.copies(key) }
  @records[key] = record
  record
}
