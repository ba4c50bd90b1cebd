// Each puzzle has an address. They differ only in the query, so the site needs no server.
import router
import ./rules/puzzle { Puzzle }
import ./rules/species { Species }

pub fn species_link(kind: Species) -> Href { "?plant={kind.name}" }

pub fn puzzle_at_address() -> Puzzle {
  name = router.query("plant") else ""
  Puzzle.of_species(Species.from_name(name) else :cauliflower)
}
