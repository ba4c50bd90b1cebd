import test_tabs { css }
import ./helpers {
  address_in, hint_text, open_game, percent, settle_and_wait, settle_text, stars_of, text_of,
}

with test_tabs

test "pressing things at random breaks nothing" {
  set_time_limit(120s)
  tab = open_game()
  tab.set_frame_rate(2)
  tab.run_random_steps(60)
}

test "the first game in README.md goes as it's shown there" {
  set_time_limit(120s)
  tab = open_game()
  tab.click("Hint")
  expect percent(tab) == "69%" and hint_text(tab).starts_with("Move copy 5: size 47%, turn 35°.")
  for _ in 0..10 { tab.press("left") }
  for _ in 0..35 { tab.press("up") }
  expect percent(tab) == "78%"
  settle_and_wait(tab)
  expect settle_text(tab) == "Settled from 78% to 82%." and stars_of(tab, "cauliflower") == "1 star"
  expect text_of(tab, "#verdict").starts_with("It took root!")

  tab.click("Challenge a friend")
  tab.type("Name your plant", "Fred")
  tab.type("Head start", "2 copies")
  tab.click("Copy the link")
  address = address_in(tab.copied() else "")
  code = "5e0e9fa62-6374d9152-865f99968-ab577ccc2-a9437bede-cream"
  expect address == "/?given=2&name=Fred&challenge={code}"
  friend = open_game(address, browser: "friend")
  expect friend.texts(css("main .title > *")) == ["Fred", "made of 5 copies of itself 2 given"]
}
