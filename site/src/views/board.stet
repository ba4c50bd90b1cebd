// The board, where copies are dragged over the target's silhouette.
import browser
import ../game
import ../paint/collage { Stamps, paint_collage, ring_radius }
import ../paint/foliage { sketch }
import ../paint/pen { fresh_pen, screen_pixels }
import ../paint/stamp { Stamp }
import ../rules/frame { Point }
import ../rules/grid { scored_plant }
import ../rules/grip { Grip, grip_at }
import ../rules/growth { Plant, grow }
import ../rules/handle { handle_of }
import ../rules/placement { board_left, board_size, board_top }
import ../rules/silhouette { Silhouette }
import ./viewport

// How many pixels a press may miss a handle by.
const mouse_reach = 15.0
const finger_reach = 22.0

// The pointer that's dragging a copy, and what it has hold of.
data Drag { pointer: Int, grip: Grip }

var latest_drag: Drag? = none
var is_over_copy = false
var silhouette_canvas = document.create_element("canvas")
var copies_canvas = document.create_element("canvas")
var stamps: Stamps? = none
var shape = Silhouette([])

// The bench can end a drag by itself, as it does for Undo.
live drag = if game.bench.is_dragging() { @latest_drag } else { none }
live handle = game.bench.selection().map(placed => handle_of(placed, @drag?.grip.aim()))

// With no target, the copies are of the player's own plant, and change as it does.
live whole = if game.puzzle.has_target() { game.puzzle.secret } else { game.copies }

pub view Board() {
  task keep_stamp_cut {
    restart on @whole, viewport.size

    await next_draw()
    cut_rough_stamps()
    await game.pause()
    cut_exact_stamps()
  }

  task keep_painted {
    restart on game.copies, game.bench.selected, game.hint, @handle

    await next_draw()
    paint()
  }

  <canvas
    id="board"
    role="img"
    tabindex="0"
    aria-label="The silhouette, with {game.copies.size.with_noun("copy", "copies")} on it"
    class.can-grab={@is_over_copy}
    class.grabbing={@drag is not none}
    on.pointerdown={begin_drag(event)}
    on.pointermove={move(event)}
    on.pointerup={if is_from_drag(event) { game.change(it => it.let_go()) }}
    on.pointercancel={if is_from_drag(event) { game.change(it => it.cancel_drag()) }}
  ></canvas>
}

// In the greenhouse this runs on every frame of a drag, so one sketch serves as both stamps.
fn cut_rough_stamps() {
  stamp = cut_copy_stamp(grow(@whole, sketch))
  @stamps = Stamps { silhouette: stamp, copies: stamp }
  paint()
}

fn cut_exact_stamps() {
  plant = scored_plant(@whole)
  @stamps = Stamps {
    silhouette: Stamp.of_board(@silhouette_canvas, board_pixels(), plant),
    copies: cut_copy_stamp(plant),
  }

  paint()
}

// The pointer takes hold of a copy by the same shape that it's drawn with.
fn cut_copy_stamp(plant: Plant) -> Stamp {
  @shape = Silhouette.of_plant(plant)
  Stamp.of_plant(@copies_canvas, board_pixels(), plant, @shape)
}

fn board_pixels() -> Int { screen_pixels(document.element("canvas#board")) }

fn paint() {
  pen = fresh_pen(document.element("canvas#board"))
  paint_collage(pen, @stamps else return, game.bench, game.hint?.wanted(), @handle)
}

fn is_from_drag(event: PointerEvent) -> Bool { @drag?.pointer == event.id }

fn begin_drag(event: PointerEvent) {
  is_second_finger = @drag is not none and not is_from_drag(event)
  if event.button != 0 or is_second_finger { return }
  grip = grip_under(event) else {
    game.change(it => it.deselect())
    return
  }

  @latest_drag = Drag { pointer: event.id, grip }
  game.change(it => {
    it.select(grip.index)
    it.begin_drag()
  })
}

fn move(event: PointerEvent) {
  current = @drag else {
    @is_over_copy = grip_under(event) is not none
    return
  }

  if not is_from_drag(event) { return }
  placed = game.bench.selection() else return
  for tweak in current.grip.pull(placed, point_under(event)) { game.change(it => it.tweak(tweak)) }
}

fn grip_under(event: PointerEvent) -> Grip? {
  reach = if event.touch { finger_reach } else { mouse_reach }
  pixel = F64(board_size) / event.width
  hint = game.hint?.wanted()
  grip_at(game.bench, @shape, point_under(event), reach * pixel, hint, ring_radius * pixel)
}

fn point_under(event: PointerEvent) -> Point {
  pixel = F64(board_size) / event.width
  Point { x: F64(board_left) + event.x * pixel, y: F64(board_top) - event.y * pixel }
}
