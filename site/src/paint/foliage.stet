// Paints a grown plant.
import browser
import math { tau }
import ../rules/coloring { Coloring }
import ../rules/frame { Point }
import ../rules/growth { Detail, Plant }
import ../rules/stalks { Stalk, stalk_steps }
import ./pen { Pen, draw_within, fill_circle }

// A sketch is quick enough to paint on every frame, and a portrait is for a plant that's at rest.
pub const sketch = Detail { finest: 0.025, most_buds: 4000 }
pub const portrait = Detail { finest: 0.012, most_buds: 30_000 }

const tone_count = 40
const layer_count = 9

pub fn paint_plant(pen: Pen, plant: Plant, coloring: Coloring) {
  paint_stalks(pen, plant, coloring)
  paint_buds(pen, plant, coloring)
}

// Fills the whole plant with the pen's color.
pub fn fill_plant(pen: Pen, plant: Plant) {
  fill_stalks(pen, plant)
  for bud in plant.buds { fill_circle(pen, bud.disc.center, bud.disc.radius) }
}

// Thinner and paler layers make the stalks look round. Twigs are too small for that to show.
fn paint_stalks(pen: Pen, plant: Plant, coloring: Coloring) {
  pen.fill_style = blend(coloring.stalk, coloring.shade, 0.25)
  fill_stalks(pen, plant)
  for layer in 1..layer_count {
    inward = F64(layer) / F64(layer_count)
    pen.fill_style = blend(coloring.stalk, coloring.sunlit, 0.55 * inward - 0.05)
    fill_stalks(pen, plant, thickness: 1.0 - inward.pow(1.3), finest: 0.06)
  }
}

fn fill_stalks(pen: Pen, plant: Plant, thickness: F64 = 1.0, finest: F64 = 0.0) {
  outline = outline_of(plant.stalks, thickness)
  for fork in plant.forks {
    if fork.scale() >= finest { draw_within(pen, fork, () => pen.fill(outline)) }
  }
}

fn paint_buds(pen: Pen, plant: Plant, coloring: Coloring) {
  bud_tones = tones(coloring.shade, coloring.middle, coloring.sunlit)
  for bud in plant.buds {
    pen.fill_style = bud_tones[tone_at(bud.light)]
    fill_circle(pen, bud.disc.center, bud.disc.radius)
  }
}

fn tone_at(light: F64) -> Int {
  ((0.5 + 0.5 * (light * 0.6).tanh()) * F64(tone_count)).to_int_clamped(0, tone_count - 1)
}

// A run of CSS colors that passes through the three that are given.
fn tones(dark: Int, middle: Int, bright: Int) -> List<Text> {
  List.filled_by(tone_count, tone => {
    along = 2.0 * F64(tone) / F64(tone_count - 1)
    if along < 1.0 { blend(dark, middle, along) } else { blend(middle, bright, along - 1.0) }
  })
}

fn blend(from: Int, to: Int, along: F64) -> Text {
  channels = [16, 8, 0].map(shift => {
    (F64((from >> shift) & 255) * (1.0 - along) + F64((to >> shift) & 255) * along).to_fixed(0)
  })

  "rgb({channels.join(" ")})"
}

// One path round all the stalks, which goes up one side of each and down the other.
pub fn outline_of(stalks: [Stalk], thickness: F64 = 1.0) -> Path2D {
  path = Path2D()
  for stalk in stalks {
    for step in 0..=stalk_steps by 8 {
      edge = edge_of(stalk, step, thickness)
      if step == 0 { path.move_to(edge.x, edge.y) } else { path.line_to(edge.x, edge.y) }
    }

    for step in 0..=stalk_steps by 8 {
      edge = edge_of(stalk, stalk_steps - step, -thickness)
      path.line_to(edge.x, edge.y)
    }

    path.arc(0, 0, stalk.discs[0].radius * thickness, tau / 2.0, tau)
  }

  path
}

// `side` is 1 for the right edge, and -1 for the left.
fn edge_of(stalk: Stalk, step: Int, side: F64) -> Point {
  disc = stalk.discs[step]
  heading = stalk.discs[min(step + 1, stalk_steps)].center - stalk.discs[max(step - 1, 0)].center
  angle = heading.bearing().to_radians()
  disc.center + Point { x: angle.cos(), y: -angle.sin() } * (side * disc.radius)
}

expect blend(0x000a14, 0xc81400, 0.5) == "rgb(100 15 10)"
