// A finger that lands on a control may only be there to scroll, so the control has to wait and see.
import browser
import ../rules/frame { Point }

// In CSS pixels. By this far, the browser has decided whether to scroll.
const telling_distance = 16.0

// A finger that strays no further than this is at rest.
const tremor = 3.0

// What a touch has turned out to be, if it isn't a scroll.
pub type Gesture = tap | pull | hold

data Finger { id: Int, start: Point, rest: Point }

type Stage = idle | waiting(Finger) | holding | swiping

// Calls `on.act` once a touch is plainly not a scroll. A finger that rests for `hold_after` is
// holding, and can no longer scroll. Without that, it may rest for as long as it likes.
pub helper touch_guard(hold_after: Duration? = none, on.act: Gesture) {
  var stage = Stage.idle

  pub live is_in_doubt = @stage is :waiting(_) | :swiping

  // These aren't handlers in the markup, since those would capture the mouse as well.
  pub fn watch(control: HTMLElement) {
    control.on_pointerdown(event => {
      finger = Finger { id: event.pointer_id, start: place_of(event), rest: place_of(event) }
      can_scroll = event.pointer_type != "mouse" and event.button == 0
      @stage = if can_scroll { :waiting(finger) } else { :idle }
    })

    control.on_pointermove(event => follow(event.pointer_id, place_of(event)))
    control.on_touchmove(event => if @stage == :holding and event.cancelable {
      event.prevent_default()
    })

    control.on_pointerup(_ => {
      if @stage is :waiting(_) { on.act(:tap) }
      @stage = :idle
    })

    // A pen may slip off the control, which then never hears it lift.
    control.on_pointerleave(_ => if @stage is :waiting(_) { @stage = :idle })

    // A slider goes on hearing a finger after the browser has taken it to scroll.
    control.on_pointercancel(_ => if @is_in_doubt { @stage = :swiping })
    control.on_touchend(_ => @stage = :idle)
    control.on_touchcancel(_ => @stage = :idle)
  }

  fn follow(id: Int, place: Point) {
    :waiting(finger) = @stage else return
    if id != finger.id { return }
    travel = place - finger.start
    if travel.length() <= telling_distance {
      if (place - finger.rest).length() > tremor {
        @stage = :waiting(Finger { ..finger, rest: place })
      }
    } else if travel.x.abs() > travel.y.abs() {
      @stage = :idle
      on.act(:pull)
    } else {
      @stage = :swiping
    }
  }

  task await_hold {
    run while @stage is :waiting(_)
    restart on @stage

    await sleep(hold_after else return)

    // A page that has been busy hears of the finger's moves before its next frame.
    _ = await Window.next_frame()
    @stage = :holding
    on.act(:hold)
  }
}

fn place_of(event: browser.PointerEvent) -> Point { Point { x: event.client_x, y: event.client_y } }
