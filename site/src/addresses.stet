// Each puzzle has an address. They differ only in the query, so the site needs no server.
import router
import ./rules/challenge { Challenge }
import ./rules/puzzle { Puzzle, greenhouse }
import ./rules/species { Species }

pub fn species_link(kind: Species) -> Href { "?plant={kind.name}" }

pub fn greenhouse_link() -> Href { "?plant=greenhouse" }

// The code comes last, so a link that has been cut short is always seen to be damaged.
pub fn challenge_link(sent: Challenge, name: Str, given: Int) -> Href {
  match (given, name.is_blank()) {
    (0, true) => "?challenge={sent.code()}"
    (0, false) => "?name={name.trim()}&challenge={sent.code()}"
    (_, true) => "?given={given}&challenge={sent.code()}"
    (_, false) => "?given={given}&name={name.trim()}&challenge={sent.code()}"
  }
}

pub fn puzzle_at_address() -> Puzzle {
  if challenge_at_address() is some(received) {
    given = router.query("given")?.parse_digits(10) else 0
    return Puzzle.of_challenge(received, router.query("name") else "", given)
  }

  name = router.query("plant") else ""
  if name == "greenhouse" { return greenhouse }
  Puzzle.of_species(Species.from_name(name) else :cauliflower)
}

// A link that has been cut short may end in its head start or its name, and have no code at all.
pub fn is_link_damaged() -> Bool {
  is_challenge = ["given", "name", "challenge"].any(word => router.query(word) is not none)
  is_challenge and challenge_at_address() is none
}

fn challenge_at_address() -> Challenge? { Challenge.from_code(try router.query("challenge")) }
