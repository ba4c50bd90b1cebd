// What the browser remembers of each puzzle: its latest arrangement, and its best score.
import json { Json }
import ./arrangement { Arrangement }

data Entry { copies: Arrangement, best: Int }
Entry is Json

pub type Journal { entries: Map<Text, Entry> = Map() }
pub Journal is Json

pub fn Journal.new() -> Journal { Journal {} }

pub fn Journal.copies(self, key: Str) -> Arrangement? { @entries.get(key)?.copies }
pub fn Journal.best(self, key: Str) -> Int { @entries.get(key)?.best else 0 }

pub fn Journal.note(edit self, key: Str, copies: Arrangement, percent: Int) {
  claim @copies(key) == some(copies)
  claim @best(key) == max(old @best(key), percent)

  // Playing one puzzle never costs the progress that was made on another.
  claim every other, entry in old @entries { other == key or @entries.get(other) == entry }

  @entries[key] = Entry { copies, best: max(@best(key), percent) }
}
