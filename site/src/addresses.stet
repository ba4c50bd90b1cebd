// Each puzzle has an address. They differ only in the query, so the site needs no server.
import router
import ./rules/puzzle { Origin, Puzzle }
import ./rules/species { Species }

pub fn species_link(kind: Species) -> Href { "?plant={kind.name}" }

// Where a win leads.
pub fn link_after(origin: Origin) -> Href {
  :species(kind) = origin
  species_link(Species.all.get(Int(kind) + 1) else :cauliflower)
}

pub fn puzzle_at_address() -> Puzzle {
  name = router.query("plant") else ""
  Puzzle.of_species(Species.from_name(name) else :cauliflower)
}
