// Paints a grown plant.
import browser
import math { pi, tau }
import ../rules/coloring { Coloring }
import ../rules/frame { Point }
import ../rules/growth { Bud, Detail, Plant, toward_sun }
import ../rules/stalks { Stalk, stalk_steps }
import ./pen { Pen, draw_within, fill_circle }

// A sketch is quick enough to paint on every frame.
pub const sketch = Detail { finest: 0.025, most_buds: 4000 }

const tone_count = 40
const layer_count = 9
const sharp_bend = pi / 6.0

// Several very large copies make a thicket of thick stalks, which would be slow to layer.
const most_layered_forks = 600

// A young plant's few buds are shaded one by one. An older one's are too many, and too small.
const most_rounded_buds = 700

pub fn paint_plant(pen: Pen, plant: Plant, coloring: Coloring) {
  paint_stalks(pen, plant, coloring)
  paint_buds(pen, plant, coloring)
}

// Fills the whole plant with the pen's color.
pub fn fill_plant(pen: Pen, plant: Plant) {
  fill_stalks(pen, plant)
  for bud in plant.buds { fill_circle(pen, bud.disc.center, bud.disc.radius) }
}

// Thinner and paler layers make the stalks look round. Small ones need few layers, or none.
fn paint_stalks(pen: Pen, plant: Plant, coloring: Coloring) {
  pen.fill_style = blend(coloring.stalk, coloring.shade, 0.25)
  fill_stalks(pen, plant)
  for layer in 1..layer_count {
    inward = F64(layer) / F64(layer_count)
    pen.fill_style = blend(coloring.stalk, coloring.sunlit, 0.55 * inward - 0.05)
    finest = if layer % 4 == 0 { 0.08 } else { 0.25 }
    if plant.forks.count(fork => fork.scale() >= finest) > most_layered_forks { continue }
    fill_stalks(pen, plant, thickness: 1.0 - inward.pow(1.3), finest: finest)
  }
}

fn fill_stalks(pen: Pen, plant: Plant, thickness: F64 = 1.0, finest: F64 = 0.0) {
  outline = outline_of(plant.stalks, thickness)
  for fork in plant.forks {
    if fork.scale() >= finest { draw_within(pen, fork, () => pen.fill(outline)) }
  }
}

fn paint_buds(pen: Pen, plant: Plant, coloring: Coloring) {
  bud_tones = tones(coloring.shade, coloring.middle, coloring.sunlit)
  for bud in plant.buds {
    if plant.buds.size <= most_rounded_buds {
      pen.fill_style = rounded_shading(pen, bud, bud_tones)
    } else {
      pen.fill_style = bud_tones[tone_at(bud.light)]
    }

    fill_circle(pen, bud.disc.center, bud.disc.radius)
  }
}

fn rounded_shading(pen: Pen, bud: Bud, bud_tones: [Text]) -> CanvasGradient {
  radius = bud.disc.radius
  glint = bud.disc.center + toward_sun * (0.45 * radius)
  contrast = min(radius / 60.0, 1.0)
  shading = pen.create_radial_gradient(glint.x, glint.y, 0, glint.x, glint.y, 1.45 * radius)
  shading.add_color_stop(0, bud_tones[tone_at(bud.light + contrast)])
  shading.add_color_stop(1, bud_tones[tone_at(bud.light - contrast)])
  shading
}

fn tone_at(light: F64) -> Int {
  ((0.5 + 0.5 * (light * 0.6).tanh()) * F64(tone_count)).to_int_clamped(0, tone_count - 1)
}

// A run of CSS colors that passes through the three that are given.
fn tones(dark: Int, middle: Int, bright: Int) -> List<Text> {
  List.filled_by(tone_count, tone => {
    along = 2.0 * F64(tone) / F64(tone_count - 1)
    if along < 1.0 { blend(dark, middle, along) } else { blend(middle, bright, along - 1.0) }
  })
}

fn blend(from: Int, to: Int, along: F64) -> Text {
  channels = [16, 8, 0].map(shift => {
    (F64((from >> shift) & 255) * (1.0 - along) + F64((to >> shift) & 255) * along).to_fixed(0)
  })

  "rgb({channels.join(" ")})"
}

// One path round all the stalks. It goes up the right side of each, over its end, and down the
// left.
pub fn outline_of(stalks: [Stalk], thickness: F64 = 1.0) -> Path2D {
  path = Path2D()
  for stalk in stalks {
    path.move_to(0, 0)
    for step in 0..stalk_steps by 8 { add_edge(path, stalk, step, thickness) }
    add_cap(path, stalk, stalk_steps, thickness, 0.0)
    for step in 0..stalk_steps by 8 { add_edge(path, stalk, stalk_steps - step, -thickness) }
    add_cap(path, stalk, 0, thickness, pi)
    for step in 0..stalk_steps by 8 { add_elbow(path, stalk, step, thickness) }
  }

  path
}

// Straight edges would cut the corner where a stalk bends sharply, so there it's drawn as discs.
fn add_elbow(path: Path2D, stalk: Stalk, step: Int, thickness: F64) {
  bend = angle_to_right(stalk, step + 8) - angle_to_right(stalk, step)
  if bend.cos() > sharp_bend.cos() { return }
  for i in step..step + 9 by 2 {
    (center, radius) = (stalk.discs[i].center, stalk.discs[i].radius * thickness)
    path.move_to(center.x + radius, center.y)
    path.arc(center.x, center.y, radius, 0, tau)
  }
}

// `side` is above 0 for the right edge, and below 0 for the left.
fn add_edge(path: Path2D, stalk: Stalk, step: Int, side: F64) {
  (disc, angle) = (stalk.discs[step], angle_to_right(stalk, step))
  edge = disc.center + Point { x: angle.cos(), y: angle.sin() } * (side * disc.radius)
  path.line_to(edge.x, edge.y)
}

// Adds a half circle, which begins `past` radians round from the right edge.
fn add_cap(path: Path2D, stalk: Stalk, step: Int, thickness: F64, past: F64) {
  (disc, start) = (stalk.discs[step], angle_to_right(stalk, step) + past)
  path.arc(disc.center.x, disc.center.y, disc.radius * thickness, start, start + pi)
}

fn angle_to_right(stalk: Stalk, step: Int) -> F64 {
  heading = stalk.discs[min(step + 1, stalk_steps)].center - stalk.discs[max(step - 1, 0)].center
  0.0 - heading.bearing().to_radians()
}

expect blend(0x000a14, 0xc81400, 0.5) == "rgb(100 15 10)"
