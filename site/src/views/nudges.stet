// A finger is too coarse for the last unit or degree, so these buttons do what the keys do.
import browser
import icons { Drawing, Icon }
import ../commands { Action, perform }
import ../game
import ./press { Press, press_watcher }

const repeat_delay = 400ms
const repeat_interval = 60ms

// Like a key, it takes one step as a press acts, and repeats until that press ends.
pub view NudgeButton(label: Str, icon: Drawing, step: Action) {
  live presses = press_watcher(hold_after: repeat_delay, on.act: act(value), on.end: repeat.stop())

  action repeat(delay: Duration) {
    restart if running

    puzzle = game.puzzle.origin
    selected = game.bench.selected else return

    // A large plant can take longer to paint than the delay, and a tap should still be one step.
    _ = await Window.next_frame()
    await sleep(delay)
    while game.puzzle.origin == puzzle and game.bench.selected == selected {
      perform(step)
      await sleep(repeat_interval)
    }
  }

  fn act(press: Press) {
    perform(step)
    match press {
      :click | :pull => repeat(repeat_delay)

      // A hold has waited out the delay already, and a tap is over.
      :hold => repeat(repeat_interval)
      :tap => {}
    }
  }

  <button
    class="small"
    aria-label={label}
    data-tip={label}
    disabled={game.bench.selected is none}
    on.mount={@presses.watch(element)}
    on.blur={repeat.stop()}
    on.contextmenu={if repeat.running or @presses.may_be_scrolling { event.prevent_default() }}
    // A click with no count comes from the keyboard, and had no pointer to go down.
    on.click={if event.click_count == 0 { perform(step) }}
    on.keydown={if event.repeat and event.key is "Enter" | " " { perform(step) }}
  >
    <Icon name={icon}/>
  </button>
}
