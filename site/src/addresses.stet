// Each puzzle has an address. They differ only in the query, so the site needs no server.
import router
import ./rules/challenge { Challenge }
import ./rules/puzzle { Origin, Puzzle }
import ./rules/species { Species }

pub fn species_link(kind: Species) -> Href { "?plant={kind.name}" }

pub fn challenge_link(sent: Challenge, name: Str) -> Href {
  if name.is_blank() {
    "?challenge={sent.code()}"
  } else {
    "?name={name.trim()}&challenge={sent.code()}"
  }
}

// Where a win leads.
pub fn link_after(origin: Origin) -> Href {
  :species(kind) = origin else return species_link(:cauliflower)
  species_link(Species.all.get(Int(kind) + 1) else :cauliflower)
}

pub fn puzzle_at_address() -> Puzzle {
  if challenge_at_address() is some(received) {
    return Puzzle.of_challenge(received, router.query("name") else "")
  }

  name = router.query("plant") else ""
  Puzzle.of_species(Species.from_name(name) else :cauliflower)
}

pub fn is_link_damaged() -> Bool {
  router.query("challenge") is not none and challenge_at_address() is none
}

fn challenge_at_address() -> Challenge? { Challenge.from_code(try router.query("challenge")) }
