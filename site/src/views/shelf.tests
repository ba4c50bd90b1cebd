import test_tabs { css }
import ../helpers { button, choose, copy_count, is_painted, open_game }

with test_tabs

test "choosing a plant changes the silhouette and the copies, and Back returns" {
  tab = open_game()
  tab.click("Mirror")
  expect is_painted(tab, "#board", -400, 550)
  choose(tab, "Fern")
  expect tab.address() == "/?plant=fern" and tab.texts(css("h2")) == ["Fern"]
  expect tab.texts(css("#par")) == ["made of 3 copies of itself"]
  expect tab.texts(css("[aria-current] .name")) == ["Fern"]
  expect not is_painted(tab, "#board", -400, 550)
  expect copy_count(tab) == 2 and tab.is_disabled(button("Undo"))
  tab.back()
  expect tab.texts(css("h2")) == ["Cauliflower"] and copy_count(tab) == 5
}

test "on a phone, the shelf scrolls to the plant that's open" {
  tab = open_game()
  tab.resize(390, 800)
  tab.visit("/?plant=anise")
  expect 0.0 < tab.bounding_box(css("[aria-current]")).x < 260.0
}
