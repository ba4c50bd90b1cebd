import test_tabs { BrowserTab, wait }
import ./helpers { button, is_painted, open_game, percent, solve_cauliflower, text_of }

with test_tabs

fn repeats_shown(tab: BrowserTab) -> Text { text_of(tab, "#repeats") }

test "the growth slider winds the plant back without changing the score, until the next edit" {
  tab = open_game()
  before = percent(tab)
  expect repeats_shown(tab) == "Fully grown" and is_painted(tab, "#plant", 0, 600)
  tab.type("Repeats", "0")
  expect repeats_shown(tab) == "0 repeats" and not is_painted(tab, "#plant", 0, 600)
  expect percent(tab) == before
  tab.click("Mirror")
  expect repeats_shown(tab) == "Fully grown" and is_painted(tab, "#plant", 0, 600)
}

test "Regrow starts from the seed, even if it's pressed twice" {
  tab = open_game()
  tab.set_frame_rate(4)
  tab.click("Regrow")
  wait(2s)
  tab.click("Regrow")
  wait(750ms)
  expect repeats_shown(tab) == "1 repeat"
  wait(4s)
  expect repeats_shown(tab) == "Fully grown"
}

test "a new star regrows the plant, but one that has been earned already doesn't" {
  tab = open_game()
  tab.set_reduced_motion(false)
  tab.set_frame_rate(4)
  solve_cauliflower(tab)
  wait(1500ms)
  expect repeats_shown(tab) == "1 repeat"
  tab.click(button("Undo"))
  tab.click(button("Redo"))
  wait(1500ms)
  expect repeats_shown(tab) == "Fully grown"
}
