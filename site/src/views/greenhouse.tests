import test_tabs { BrowserTab, becomes_true, css }
import ../helpers {
  button, choose, color_at, copy_count, is_painted, not_saved, open_game, readings,
}

with test_tabs

test "the greenhouse has no score or hint, and its silhouette is the player's own plant" {
  tab = open_game()
  expect tab.count(css("#percent")) == 1 and tab.is_visible("Hint")
  choose(tab, "Greenhouse")
  expect tab.count(css("#percent")) == 0 and not tab.is_visible("Hint")
  expect is_painted(tab, "#board", 0, 20)
  for _ in 0..copy_count(tab) { tab.click(button("Remove")) }
  expect not is_painted(tab, "#board", 0, 20)
}

test "a surprise can be undone" {
  tab = open_game("/?plant=greenhouse")
  before = readings(tab)
  tab.click("Surprise me")
  expect readings(tab) != before
  tab.click(button("Undo"))
  expect readings(tab) == before
}

test "a chosen color is painted, remembered and sent, but only in the greenhouse" {
  tab = open_game("/?plant=greenhouse")
  tab.click(button("Violet"))
  tab.reload()
  violet_trunk = color_at(tab, "#plant", 0, 20)
  expect violet_trunk.b > violet_trunk.g
  tab.click("Challenge a friend")
  expect tab.value("Link").ends_with("-violet")
  tab.click("Close")
  choose(tab, "Cauliflower")
  green_trunk = color_at(tab, "#plant", 0, 20)
  expect green_trunk.b < green_trunk.g
}

test "a picture is saved as a PNG" {
  tab = open_game("/?plant=greenhouse")
  tab.click("Save a picture")
  expect becomes_true(5s, () => tab.downloads().size == 1)
  expect tab.downloads()[0].name == "plant.png" and tab.downloads()[0].body.be32(16) == 2000
}

test "the scoring grid doesn't follow the player into the greenhouse" {
  tab = open_game()
  tab.click("Show cells")
  expect is_painted(tab, "#plant", -450, 890)
  choose(tab, "Greenhouse")
  expect not is_painted(tab, "#plant", -450, 890)
}

fn chosen_color(tab: BrowserTab) -> Text { tab.name_of(css(".swatch[aria-pressed=true]")) }

test "tabs share the chosen color, and one that can't be saved is warned of and lasts until a reload" {
  set_time_limit(120s)
  (tab, other) = (open_game("/?plant=greenhouse"), open_game("/?plant=greenhouse"))
  tab.click(button("Violet"))
  expect [tab, other].map(chosen_color) == ["Violet", "Violet"]

  tab.set_storage_full(true)
  tab.click(button("Gold"))
  expect chosen_color(tab) == "Gold" and tab.is_visible(not_saved)
  tab.click("OK")
  expect chosen_color(tab) == "Gold" and not tab.is_visible(not_saved)
  tab.reload()
  expect chosen_color(tab) == "Violet" and not tab.is_visible(not_saved)
}
