// What a 390 by 800 screen shows without scrolling.
import test_tabs { css }
import ../helpers { button, fern_with_two_given, is_in_view, open_game, open_sized }
import ../rules/species { Species }

with test_tabs

const fine_controls: List<Text> = [
  "Move left", "Move right", "Move up", "Move down", "Turn left", "Turn right", "Shrink", "Enlarge",
  "Mirror",
]

test "a phone shows the board, the match, Settle, the nudge buttons and Mirror at once" {
  set_time_limit(120s)
  tab = open_game(on_phone: true)
  for kind in Species.all {
    tab.visit("/?plant={kind.name}")
    board = tab.bounding_box(css("#board"))
    tab.tap("Hint")
    expect tab.bounding_box(css("#board")) == board
    targets = [css("#board"), css("#percent"), button("Settle")] + fine_controls.map(button)
    expect targets.filter(target => not is_in_view(tab, target, 390.0)) == []
  }
}

test "a phone shows a head start beside the count of copies, and still shows the buttons" {
  tab = open_game("{fern_with_two_given}&name={each("", "Fred")}", on_phone: true)
  targets = [css("main h2"), css("#par"), css("#given"), button("Hint"), button("Mirror")]
  expect targets.filter(target => not is_in_view(tab, target, 390.0)) == []
  expect tab.bounding_box(css("#given")).y == tab.bounding_box(css("#par")).y
}

test "with a head start and the widest name, nothing is off a phone's side" {
  tab = open_sized("{fern_with_two_given}&name={"W".repeat(40)}", 390, 800)
  expect is_in_view(tab, css("#given"), 390.0) and not tab.overflows_horizontally(css("main h2"))
  expect not tab.overflows_horizontally(css("html"))
}
