import test_tabs { BrowserTab, css, role }
import ../helpers {
  address_in, button, copy_count, drag, is_painted, open_game, open_with, percent, place, readings,
}
import ../rules/placement { Placement }
import ../rules/samples { fern_code, fern_copies, scattered }
import ../rules/species { Species }

with test_tabs

test "a friend gets the silhouette and its name, and can win it" {
  tab = open_game("/?plant=fern")
  tab.click("Add a copy")
  tab.type("Turn", "-90")
  tab.click("Challenge a friend")

  // The turned copy has its own turned copy, whose foot is 45% of 400 to the left.
  expect is_painted(tab, "#preview", -180, 400) and not is_painted(tab, "#preview", -300, 100)
  tab.type("Name your plant", " Salt & pépper #1 ")
  tab.click("Copy the link")
  expect tab.is_visible("Copied. Now send it to someone.")
  link = tab.value("Link")
  expect tab.copied() == link and link.starts_with("http")

  friend = open_game(address_in(link))
  expect friend.texts(css("h2")) == ["Salt & pépper #1"] and friend.count(role(:alert)) == 0
  expect friend.texts(css("#par")) == ["made of 3 copies of itself"]
  expect copy_count(friend) == 2 and readings(friend) == ["55%", "20°"]
  expect is_painted(friend, "#board", -180, 400) and not is_painted(friend, "#plant", -180, 400)

  // The friend places the last two copies in the other order.
  friend.click("Add a copy")
  drag(friend, (0, 400), (300, 100))
  drag(friend, (130, 240), (0, 400))
  friend.type("Size", "45")
  friend.type("Turn", "-90")
  drag(friend, (300, 100), (130, 240))
  friend.type("Size", "55")
  friend.type("Turn", "20")
  expect percent(friend) == "100%"
  friend.reload()
  expect percent(friend) == "100%"
}

test "a challenge that's much like the usual opening isn't won on arrival" {
  tab = open_game("/?plant=fern")
  tab.press("left")
  tab.click("Challenge a friend")
  tab.visit(address_in(tab.value("Link")))
  expect tab.texts(css("#verdict")) == ["Reach 80% to win."]
}

test "an open challenge stays as its preview shows it, even if another tab empties the board" {
  set_time_limit(120s)
  (tab, other) = (open_game("/?plant=fern"), open_game("/?plant=fern"))
  tab.click("Challenge a friend")
  link = tab.value("Link")
  for _ in 0..2 { other.click(button("Remove")) }
  expect copy_count(tab) == 0 and tab.value("Link") == link
}

test "typing a name doesn't set off the shortcuts" {
  tab = open_game()
  tab.click("Challenge a friend")
  tab.type("Name your plant", "a new melon")
  tab.press("escape")
  expect tab.count(role(:dialog)) == 0
  expect copy_count(tab) == 5 and tab.is_disabled(button("Undo"))
}

test "an empty board can't be sent" {
  tab = open_game("/?plant=fern")
  for _ in 0..2 { tab.click(button("Remove")) }
  expect tab.is_disabled("Challenge a friend")
}

const off_board = "Part of this plant is off the board, where your friend can't see it."
const very_small = "This plant is very small, so it will be hard to match."

test "the sender of an unfair challenge is warned, and can still send it" {
  set_time_limit(120s)
  [top, left, right] = Species.romanesco.secret() else panic("a romanesco has three copies")
  cases: List<(List<Placement>, List<Text>)> = [
    ([Placement { x: 0, y: 400, size: 80 }, left, right], [off_board]),
    ([top, Placement { x: -100, y: 50, size: 45, turn: -130 }, right], [off_board]),
    ([Placement { x: 91, y: 86, size: 89, turn: -12 }], [very_small]),
    ([Placement { x: 0, y: -60, size: 10 }], [off_board, very_small]),
    (Species.cauliflower.secret(), []),
  ]

  (copies, warnings) = cases[each(0..5)]
  tab = open_with("greenhouse", copies)
  tab.click("Challenge a friend")
  expect tab.texts(css("dialog .warning")) == warnings
  tab.click("Copy the link")
  link = tab.value("Link")
  expect tab.copied() == link

  tab.visit(address_in(link))
  place(tab, link.cut('=').1 else "", copies)
  expect percent(tab) == "100%" and tab.count(role(:alert)) == 0
}

const copied = "Copied. Now send it to someone."

fn open_fern_dialog() -> BrowserTab {
  tab = open_with("greenhouse", fern_copies)
  tab.click(button("Green"))
  tab.click("Challenge a friend")
  tab
}

fn choices(tab: BrowserTab) -> List<Text> { tab.texts(css("dialog option")) }

test "a head start goes in the link at once, and is None again the next time" {
  set_time_limit(120s)
  tab = open_fern_dialog()
  expect choices(tab) == ["None", "1 copy", "2 copies"]
  expect address_in(tab.value("Link")) == "/?challenge={fern_code}"
  expect tab.has_text(css("#task"), "sees only")
  tab.click("Copy the link")
  expect tab.is_visible(copied)

  tab.type("Head start", "2 copies")
  expect address_in(tab.value("Link")) == "/?given=2&challenge={fern_code}"
  expect not tab.is_visible(copied) and not tab.has_text(css("dialog"), "only")
  expect tab.has_text(css("#task"), "with 2 copies in place")
  tab.type("Name your plant", "Fred")
  tab.click("Copy the link")
  address = address_in(tab.value("Link"))
  expect address == "/?given=2&name=Fred&challenge={fern_code}"
  expect tab.copied() == tab.value("Link")

  tab.type("Head start", "None")
  expect address_in(tab.value("Link")) == "/?name=Fred&challenge={fern_code}"
  expect not tab.is_visible(copied) and tab.has_text(css("#task"), "sees only")

  tab.type("Head start", "1 copy")
  tab.click("Close")
  tab.click("Challenge a friend")
  expect tab.texts(css("option:checked")) == ["None"]
  expect address_in(tab.value("Link")) == "/?challenge={fern_code}"

  tab.visit(address)
  expect tab.texts(css("main .title > *")) == ["Fred", "made of 3 copies of itself 2 given"]
  expect percent(tab) == "46%"
}

test "a head start that would win isn't offered, and with none to offer there's no choice" {
  set_time_limit(120s)
  stem = fern_copies[0]
  cases: List<(List<Placement>, List<Text>)> = [
    ([stem], []),
    ([stem, Placement { x: 0, y: 0, size: 10 }], []),
    (scattered(14), ["None", "1 copy", "3 copies"]),
  ]

  (copies, offered) = cases[each(0..3)]
  tab = open_with("greenhouse", copies)
  tab.click("Challenge a friend")
  expect choices(tab) == offered and tab.is_visible("Head start") == not offered.is_empty()
}

test "the keys choose a head start, and don't set off the shortcuts" {
  tab = open_fern_dialog()
  for key in ["down", "down", "a", "m", "backspace"] { tab.press_in("Head start", key) }
  expect address_in(tab.value("Link")) == "/?given=2&challenge={fern_code}"
  tab.click("Close")
  expect copy_count(tab) == 3 and tab.is_disabled(button("Undo"))
}

test "a name can't give a head start" {
  tab = open_fern_dialog()
  tab.type("Name your plant", "Fred&given=2")
  tab.visit(address_in(tab.value("Link")))
  expect tab.texts(css("main .title > *")) == ["Fred&given=2", "made of 3 copies of itself"]
}

test "on a phone, a head start is chosen by touch, and the whole dialog is in view" {
  set_time_limit(120s)
  tab = open_game("/?plant=greenhouse", on_phone: true)
  tab.tap("Challenge a friend")
  tab.tap("Head start")

  // The list that opens is the browser's own, where a test's finger can't reach.
  expect tab.is_focused("Head start")
  tab.type("Head start", "2 copies")
  expect address_in(tab.value("Link")).starts_with("/?given=2&challenge=")
  tab.tap("Copy the link")
  expect tab.is_visible(copied) and not tab.overflows_horizontally(css("dialog"))
  dialog = tab.bounding_box(css("dialog"))
  expect dialog.x >= 0.0 and dialog.x + dialog.width <= 390.0
  for target in ["Name your plant", "Head start", "Link", "Close", "Copy the link"] {
    box = tab.bounding_box(target)
    expect box.x >= dialog.x and box.x + box.width <= dialog.x + dialog.width
    expect box.y + box.height <= dialog.y + dialog.height
  }
}

test "a name of only spaces is left out of the link, which opens as a mystery vegetable" {
  tab = open_game("/?plant=fern")
  tab.click("Challenge a friend")
  tab.type("Name your plant", "   ")
  address = address_in(tab.value("Link"))
  expect address == "/?challenge=63692e366-a93a902c0-green"
  tab.visit(address)
  expect tab.texts(css("h2")) == ["Mystery vegetable"]
}
