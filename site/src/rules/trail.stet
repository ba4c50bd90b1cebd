// A trail is the part of a bench's history that outlasts a reload.
import json { Json }
import ./arrangement { Arrangement }

pub const kept_steps = 30

// Each step is what one Undo brings back. The last of them came just before `copies`.
pub data Trail { steps: List<Arrangement>, copies: Arrangement }
pub Trail is Json { is_saved = true }

// If the copies were saved without this trail, as an older page would, its end is a step too.
pub fn Trail.steps_before(self, copies: Arrangement) -> List<Arrangement> {
  claim every step in @steps { result.has(step) }
  claim @copies == copies or result.last() == some(@copies)

  if copies == @copies { @steps } else { @steps + [@copies] }
}
