// Decides what a pointer's press on a slider or a nudge button is, and when it acts. A mouse acts
// at once. A finger or a pen may only be there to scroll, so it waits until it plainly isn't.
import browser
import ../rules/frame { Point }

// In CSS pixels. By this far, the browser has decided whether to scroll.
const telling_distance = 16.0

// A finger that strays no further than this is at rest.
const tremor = 3.0

pub type Press =
  | click  // A mouse's left button has gone down.
  | tap    // A finger has lifted, without having gone far.
  | pull   // A finger has gone sideways.
  | hold   // A finger has rested, and can no longer scroll.

// A press is `abandoned` if it became a swipe, was canceled or slid off the control.
pub type Ending = lifted | abandoned

data Finger { id: Int, start: Point, rest: Point }

type Stage = idle | waiting(Finger) | holding | swiping

// A press calls `on.begin`, then `on.act` at most once, and then `on.end`. A swipe never acts.
// `on.end` also hears a pointer that lifts or leaves with no press under way. A finger that rests
// for `hold_after` is a hold, and without that it may rest for as long as it likes.
pub helper press_watcher(hold_after: Duration? = none, on.begin, on.act: Press, on.end: Ending) {
  var stage = Stage.idle

  pub live may_be_scrolling = @stage is :waiting(_) | :swiping

  // These aren't handlers in the markup, since those would capture the mouse as well.
  pub fn watch(control: HTMLElement) {
    control.on_pointerdown(event => begin(event))
    control.on_pointermove(event => follow(event.pointer_id, place_of(event)))
    control.on_pointerup(_ => lift())
    control.on_touchmove(event => if @stage == :holding and event.cancelable {
      event.prevent_default()
    })

    // A pen may slip off the control, which then never hears it lift.
    control.on_pointerleave(_ => {
      if @stage is :waiting(_) { @stage = :idle }
      on.end(:abandoned)
    })

    // A slider goes on hearing a finger after the browser has taken it to scroll.
    control.on_pointercancel(_ => {
      if @may_be_scrolling { @stage = :swiping }
      on.end(:abandoned)
    })

    control.on_touchend(_ => @stage = :idle)
    control.on_touchcancel(_ => @stage = :idle)
  }

  fn begin(event: browser.PointerEvent) {
    @stage = :idle
    on.begin()
    if event.button != 0 { return }
    if event.pointer_type == "mouse" {
      on.act(:click)
    } else {
      start = place_of(event)
      @stage = :waiting(Finger { id: event.pointer_id, start, rest: start })
    }
  }

  fn follow(id: Int, place: Point) {
    :waiting(finger) = @stage else return
    if id != finger.id { return }
    travel = place - finger.start
    if travel.length() <= telling_distance {
      if (place - finger.rest).length() > tremor {
        @stage = :waiting(Finger { ..finger, rest: place })
      }
    } else if travel.x.abs() > travel.y.abs() {
      @stage = :idle
      on.act(:pull)
    } else {
      @stage = :swiping
    }
  }

  fn lift() {
    if @stage is :waiting(_) { on.act(:tap) }
    on.end(if @stage == :swiping { :abandoned } else { :lifted })
    @stage = :idle
  }

  task await_hold {
    run while @stage is :waiting(_)
    restart on @stage

    await sleep(hold_after else return)

    // A page that has been busy hears of the finger's moves before its next frame.
    _ = await Window.next_frame()
    @stage = :holding
    on.act(:hold)
  }
}

fn place_of(event: browser.PointerEvent) -> Point { Point { x: event.client_x, y: event.client_y } }
