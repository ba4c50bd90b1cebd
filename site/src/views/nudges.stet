// A finger is too coarse for the last unit or degree, so these buttons do what the keys do.
import browser
import icons { Drawing, Icon }
import ../commands { Action, perform }
import ../game
import ./touch { Gesture, touch_guard }

const repeat_delay = 400ms
const repeat_interval = 60ms

// Like a key, it acts as it goes down, and repeats while it's held. A finger may have to wait.
pub view NudgeButton(label: Str, icon: Drawing, step: Action) {
  live guard = touch_guard(hold_after: repeat_delay, on.act: touch(value))

  action repeat(delay: Duration) {
    restart if running

    puzzle = game.puzzle.origin
    selected = game.bench.selected else return

    // A large plant can take longer to paint than the delay, and a tap should still be one step.
    _ = await Window.next_frame()
    await sleep(delay)
    while game.puzzle.origin == puzzle and game.bench.selected == selected {
      perform(step)
      await sleep(repeat_interval)
    }
  }

  fn press(event: PointerEvent) {
    if event.button != 0 or event.touch or event.pen { return }
    perform(step)
    repeat(repeat_delay)
  }

  fn touch(gesture: Gesture) {
    perform(step)
    match gesture {
      :tap => {}
      :pull => repeat(repeat_delay)
      :hold => repeat(repeat_interval)
    }
  }

  <button
    class="small"
    aria-label={label}
    data-tip={label}
    disabled={game.bench.selected is none}
    on.mount={@guard.watch(element)}
    on.pointerdown={press(event)}
    on.pointerup={repeat.stop()}
    on.pointercancel={repeat.stop()}
    on.pointerleave={repeat.stop()}
    on.blur={repeat.stop()}
    on.contextmenu={if repeat.running or @guard.is_in_doubt { event.prevent_default() }}
    // A click with no count comes from the keyboard, and had no pointer to go down.
    on.click={if event.click_count == 0 { perform(step) }}
    on.keydown={if event.repeat and event.key is "Enter" | " " { perform(step) }}
  >
    <Icon name={icon}/>
  </button>
}
