// Earlier versions of the page keep every puzzle's progress in one journal. This one only reads it.
import json { Json }
import ./arrangement { Arrangement }

data Entry { copies: Arrangement, best: Int }
Entry is Json

pub type Journal { entries: Map<Text, Entry> = Map() }
pub Journal is Json

pub fn Journal.new() -> Journal { Journal {} }

pub fn Journal.copies(self, key: Str) -> Arrangement? { @entries.get(key)?.copies }
pub fn Journal.best(self, key: Str) -> Int { @entries.get(key)?.best else 0 }
