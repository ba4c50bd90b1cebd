// A slider that a swipe can start on, without moving it.
import browser
import ../commands { keep_arrows }
import ./press { press_watcher }

// `on.let_go` comes once as a pointer lifts, after the last `on.slide` of its press.
pub view Range(low: Int, high: Int, position: Int, on.slide: Int, on.let_go, ...input) {
  // Where a finger has put the thumb, while it may yet be scrolling.
  var offered: Int? = none

  live presses = press_watcher(
    on.begin: @offered = none,
    on.act: if @offered.take() is some(amount) { on.slide(amount) },
    on.end: if value == :lifted { on.let_go() },
  )

  <input
    type="range"
    min={low}
    max={high}
    value={position}
    on.mount={@presses.watch(element)}
    on.input={if @presses.may_be_scrolling { @offered = value } else { on.slide(value) }}
    on.keydown={keep_arrows(event)}
    ...
  />
}
