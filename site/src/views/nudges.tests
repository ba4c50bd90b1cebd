import test_tabs { BrowserTab, css, role }
import ../helpers { open_game, percent, pixels, place }
import ../rules/placement { Placement }
import ../rules/species { Species }

with test_tabs

// A button's tooltip has the same text.
fn button(label: Str) -> Text { role(:button, label) }

test "taps alone finish a fern whose large copy is a little off" {
  tab = open_game("/?plant=fern", on_phone: true)
  place(tab, "fern", [Placement { x: 2, y: 149, size: 83, turn: 4 }] + Species.fern.secret()[1..])
  tab.tap("Hint")
  expect percent(tab) == "76%" and tab.has_text(css(".hint"), "Move copy 1: size 84%, turn 3°.")

  (left, top) = pixels(tab, "#board", 2, 160)
  tab.finger_down(css("#board"), left, top)
  tab.finger_up()
  for label in ["Move left", "Move left", "Move up", "Enlarge", "Turn left"] {
    tab.tap(button(label))
  }

  expect percent(tab) == "100%"
}
