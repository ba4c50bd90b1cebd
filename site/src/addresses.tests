// Addresses that lead nowhere, and links that have been damaged.
import test_tabs { css, role }
import ./helpers { address_in, button, cut_link, given_text, open_game }

with test_tabs

test "an address that names no known plant opens the first" {
  expect open_game("/?plant=triffid").texts(css("h2")) == ["Cauliflower"]
}

test "a damaged link says so, and opens the first plant" {
  set_time_limit(120s)
  tab = open_game(
    each("/?challenge=865e-te", "/?name=Salt%20%26%20pe", cut_link, "/?given=2&chal", "/?given=2")
  )

  expect tab.count(role(:alert)) == 1 and tab.has_text(role(:alert), "damaged")
  expect tab.texts(css("h2")) == ["Cauliflower"] and given_text(tab) == ""
}

test "wherever a link is cut past the first word of its query, the page says that it's damaged" {
  set_time_limit(240s)
  (name, has_head_start) = each(("", false), ("é", false), ("é", true))
  tab = open_game("/?plant=fern")

  // One copy makes the shortest link, but a head start needs two.
  if not has_head_start { tab.click(button("Remove")) }
  tab.click("Challenge a friend")
  tab.type("Name your plant", name)
  if has_head_start { tab.type("Head start", "1 copy") }
  address = address_in(tab.value("Link"))
  expect address.starts_with("/?given=") == has_head_start
  for size in (address.find('=') else 0)..=address.size {
    tab.visit(address.first_bytes(size))
    expect tab.count(role(:alert)) == (if size < address.size { 1 } else { 0 })
  }
}
