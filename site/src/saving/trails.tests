// The steps to undo outlast a reload or a visit.
import random
import test_tabs { BrowserTab }
import ../helpers {
  button, choose, copy_count, open_game, readings, recorded_copies, solve_cauliflower, take_steps,
  undo_all,
}
import ../rules/arrangement { Arrangement, seedling }
import ../rules/puzzle { greenhouse }
import ../rules/samples { twins_code }

with test_tabs

type Deed = add | remove | nudge | replace | undo | reload | visit

// `past` has what Undo should bring back, with the latest last.
type Plot { key: Text, address: Text, copies: Arrangement, past: List<Arrangement> = [] }

fn Plot.undo_in(edit self, tab: BrowserTab) {
  @copies = @past.pop() else return
  tab.click(button("Undo"))
  expect recorded_copies(tab, @key) == @copies and copy_count(tab) == @copies.size
}

test "whatever two tabs do, each puzzle's Undo retraces its own steps, one at a time" {
  set_time_limit(480s)
  var rng = random.new(each(1, 2, 3))
  var plots = [
    Plot { key: "greenhouse", address: "/?plant=greenhouse", copies: greenhouse.opening },
    Plot { key: "fern", address: "/?plant=fern", copies: seedling },
    Plot { key: twins_code, address: "/?challenge={twins_code}", copies: seedling },
  ]

  tabs = List.filled_by(2, _ => open_game("/?plant=greenhouse"))
  var shown = [0, 0]
  for _ in 0..45 {
    actor = rng.below(tabs.size)
    (tab, at) = (tabs[actor], shown[actor])
    match Deed.all[rng.below(Deed.all.size)] {
      :add => tab.press("a")
      :remove => tab.press("delete")

      // This is one step, though the other tab hears of three changes.
      :nudge => for key in ["left", "left", "up", "n"] { tab.press(key) }
      :replace => tab.click(button(if at == 0 { "Surprise me" } else { "Start over" }))
      :undo => plots[at].undo_in(tab)
      :reload => tab.reload()
      :visit => {
        shown[actor] = rng.below(plots.size)
        tab.visit(plots[shown[actor]].address)
      }
    }

    edit plot = plots[at]
    if recorded_copies(tab, plot.key) is some(copies) and copies != plot.copies {
      plot.past.push(replace(edit plot.copies, copies))
    }

    expect tabs.map(it => it.is_enabled(button("Undo")))
      == shown.map(i => not plots[i].past.is_empty())
  }

  for edit plot in plots {
    tabs[0].visit(plot.address)
    while not plot.past.is_empty() { plot.undo_in(tabs[0]) }
    expect tabs[0].is_disabled(button("Undo"))
  }
}

test "a reload keeps the last 30 steps, and until then Undo goes further back" {
  set_time_limit(120s)
  tab = open_game("/?plant=fern")
  take_steps(tab, 32)
  reloads = each(true, false)
  if reloads { tab.reload() }
  expect (undo_all(tab), readings(tab)[0]) == if reloads { (30, "57%") } else { (32, "55%") }
}

test "a damaged trail costs only its steps" {
  tab = open_game()
  solve_cauliflower(tab)
  tab.store(:local, "trail/cauliflower", `{"steps":[[{"x":0,"y":0,"size":100}]],"copies":[]}`)
  tab.reload()
  expect tab.is_visible("Best in show!") and tab.is_disabled(button("Undo"))
}

test "Undo brings back a plant that was replaced before a visit and a reload" {
  set_time_limit(120s)
  tab = open_game("/?plant=greenhouse")
  tab.click("Add a copy")
  grown = recorded_copies(tab, "greenhouse")
  for _ in 0..3 { tab.click("Surprise me") }
  choose(tab, "Fern")
  choose(tab, "Greenhouse")
  tab.reload()
  expect tab.is_enabled(button("Undo"))
  for _ in 0..3 { tab.click(button("Undo")) }
  expect copy_count(tab) == 4 and recorded_copies(tab, "greenhouse") == grown
  tab.click(button("Undo"))
  expect recorded_copies(tab, "greenhouse") == greenhouse.opening
    and tab.is_disabled(button("Undo"))
  choose(tab, "Fern")
  expect tab.is_disabled(button("Undo"))
}
