// A slider that a swipe can start on, without moving it.
import browser
import ../commands { keep_arrows }
import ./touch { touch_guard }

pub view Range(low: Int, high: Int, position: Int, on.slide: Int, on.let_go, ...input) {
  // Where the finger has put the thumb, while it may yet scroll.
  var offered: Int? = none

  live guard = touch_guard(on.act: {
    if @offered.take() is some(amount) { on.slide(amount) }
    if value == :tap { on.let_go() }
  })

  <input
    type="range"
    min={low}
    max={high}
    value={position}
    on.mount={@guard.watch(element)}
    on.pointerdown={@offered = none}
    on.pointerup={if not @guard.is_in_doubt { on.let_go() }}
    on.input={if @guard.is_in_doubt { @offered = value } else { on.slide(value) }}
    on.keydown={keep_arrows(event)}
    ...
  />
}
