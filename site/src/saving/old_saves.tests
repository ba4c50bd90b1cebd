// What earlier versions saved still opens, and can be played on.
import test_tabs
import ../helpers {
  button, choose, copy_count, given_text, open_game, percent, readings, recorded_copies, stars_of,
  undo_all,
}
import ../rules/arrangement { Arrangement, seedling }
import ../rules/placement { Placement }
import ../rules/samples { fern_code, fern_copies }

with test_tabs

// What an earlier version stored as "journal", given each puzzle's key, copies and best score. The
// text is spelled out, so that it can't change with the code that reads it.
fn journal_of(entries: [(Text, Arrangement, Int)]) -> Text {
  members = entries.map(((key, copies, best)) => {
    `"` + key + `":{"copies":` + spelled_out(copies) + `,"best":` + "{best}" + `}`
  })

  `{"entries":{` + members.join(",") + `}}`
}

fn spelled_out(copies: Arrangement) -> Text {
  objects = copies.map(it => {
    `{"x":X,"y":Y,"size":S,"turn":T,"is_mirrored":M}`
      .replace("X", "{it.x}")
      .replace("Y", "{it.y}")
      .replace("S", "{it.size}")
      .replace("T", "{it.turn}")
      .replace("M", "{it.is_mirrored}")
  })

  "[{objects.join(",")}]"
}

test "progress that was saved without any steps still opens" {
  tab = open_game("/?plant=fern")
  placed = Placement { x: 0, y: 100, size: 70, turn: 5 }
  tab.store(:local, "journal", journal_of([("fern", [placed], 91)]))
  tab.reload()
  expect readings(tab) == ["70%", "5°"] and tab.is_disabled(button("Undo"))
  tab.click(button("Start over"))
  tab.reload()
  tab.click(button("Undo"))
  expect readings(tab) == ["70%", "5°"] and stars_of(tab, "fern") == "2 stars"
}

test "an earlier version's copies and stars stay as each puzzle is played on" {
  set_time_limit(120s)
  tab = open_game("/?plant=kelp")
  tab.store(:local, "journal", journal_of([
    ("fern", fern_copies, 100),
    ("kelp", seedling[..1], 91),
  ]))
  tab.reload()
  tab.click("Add a copy")
  tab.reload()
  expect copy_count(tab) == 2 and stars_of(tab, "kelp") == "2 stars"
  choose(tab, "Fern")
  expect percent(tab) == "100%" and stars_of(tab, "fern") == "3 stars"
}

test "a link from before head starts opens with the copies and steps that were left" {
  tab = open_game("/?name=Fred&challenge={fern_code}")
  copies: Arrangement = [
    Placement { x: 0, y: 150, size: 84, turn: 3 },
    Placement { x: -15, y: 130, size: 38, turn: -58 },
    Placement { x: 15, y: 90, size: 38, turn: 55 },
  ]

  tab.store(:local, "journal", journal_of([(fern_code, copies, 100)]))
  trail = `{"steps":[` + spelled_out(copies[..1]) + `],"copies":` + spelled_out(copies) + `}`
  tab.store(:local, "trail/{fern_code}", trail)
  tab.reload()
  expect percent(tab) == "100%" and given_text(tab) == ""
  tab.click(button("Undo"))
  expect readings(tab) == ["84%", "3°"] and tab.is_disabled(button("Undo"))
}

test "an older page that's still open changes only the puzzle that it plays" {
  set_time_limit(120s)
  tab = open_game("/?plant=fern")
  tab.store(:local, "journal", journal_of([("fern", fern_copies, 100), ("kelp", seedling, 91)]))
  tab.click("Add a copy")
  tab.store(:local, "journal", journal_of([("fern", fern_copies, 100), ("kelp", [], 91)]))
  expect copy_count(tab) == 4
  tab.reload()
  expect copy_count(tab) == 4
  choose(tab, "Zigzag kelp")
  expect copy_count(tab) == 0
}

test "copies that an older page saved since come after the steps that were kept" {
  tab = open_game("/?plant=fern")
  tab.click("Add a copy")
  tab.store(:local, "journal", journal_of([("fern", [], 0)]))
  tab.reload()
  tab.click(button("Undo"))
  expect copy_count(tab) == 3 and undo_all(tab) == 1
}

test "a damaged record falls back on an earlier version's copies and stars, which can be played on" {
  set_time_limit(120s)
  tab = open_game("/?plant=fern")
  placed = Placement { x: 0, y: 100, size: 70, turn: 5 }
  tab.store(:local, "journal", journal_of([("fern", [placed], 91)]))
  tab.store(:local, "progress/fern", `{`)
  tab.reload()
  expect copy_count(tab) == 1 and readings(tab) == ["70%", "5°"]
  expect stars_of(tab, "fern") == "2 stars"
  tab.click(button("Enlarge"))
  tab.reload()
  expect readings(tab) == ["71%", "5°"] and stars_of(tab, "fern") == "2 stars"
  expect recorded_copies(tab, "fern") == [Placement { x: 0, y: 100, size: 71, turn: 5 }]
}

test "a journal whose copy is as large as the whole is refused" {
  tab = open_game("/?plant=fern")
  journal = journal_of([("fern", [Placement { x: 0, y: 100, size: 90 }], 0)])
  tab.store(:local, "journal", journal)
  tab.reload()
  expect readings(tab) == ["90%", "0°"]
  tab.store(:local, "journal", journal.replace(`"size":90`, `"size":100`))
  tab.reload()
  expect readings(tab) == ["55%", "20°"]
}
