// Paints what never moves: the market in the distance, the mat, the cabinet and the awning. The
// colors are dusty, so that the cloth is the brightest thing in the picture.
import browser
import math { pi }
import random

import ./brush { Pen, blend, block, disc, line, placed, polygon }
import ./drape { depth }
import ./stage { counter_side, counter_top, ground, height, mat_end, width }
import ./vector { Vector }

const horizon = 446.0
const far_haze = "#e9c6a4"
const near_haze = "#d3a583"
const faded_dyes: [Literal; 4] = ["#dd8f7b", "#8fb5a8", "#e3b765", "#a79ab8"]

pub fn paint(pen: Pen) {
  sky(pen)
  town(pen)
  placed(pen, Vector(1010.0, horizon), 0.0, 1.0, () => cathedral(pen))
  for (x, lean, size) in [(745.0, -0.08, 0.9), (812.0, 0.1, 0.68), (1215.0, -0.05, 1.1)] {
    placed(pen, Vector(x, horizon + 4.0), lean, size, () => palm(pen))
  }

  blend(pen, Vector(0.0, horizon), Vector(0.0, height), ["#e6bb8e", "#cf8d5a", "#b96c3f"])
  pen.fill_rect(0, horizon, width, height - horizon)
  for at in 0..7 {
    nearness = F64(at * 2 % 3)
    foot = Vector(500.0 + 122.0 * F64(at), horizon + 12.0 + 11.0 * nearness)
    placed(pen, foot, 0.0, 0.72 + 0.13 * nearness, () => neighbor(pen, at))
  }

  mat(pen)
  cabinet(pen)
  awning(pen)
}

fn sky(pen: Pen) {
  blend(pen, Vector {}, Vector(0.0, horizon), ["#a9d6dc", "#dfe8d6", "#fbe9c4", "#fbdcae"])
  pen.fill_rect(0, 0, width, horizon + 1.0)
  for radius in [120.0, 84.0, 58.0, 42.0, 41.0, 40.0] {
    disc(pen, 850.0, 150.0, radius, "#fffbe63c")
  }
}

fn town(pen: Pen) {
  var rng = random.new(1902), left = 0.0
  while left < width {
    (span, rise) = (50.0 + F64(rng.below(50)), 44.0 + F64(rng.below(56)))
    block(pen, left, horizon - rise, span + 1.0, rise, far_haze)
    for pane in 0..3 {
      block(
        pen,
        left + span * (0.2 + 0.25 * F64(pane)),
        horizon - rise + 12.0,
        6.0,
        10.0,
        "#f5dab8",
      )
    }

    left += span
  }
}

// The twin spires of the Sacré-Cœur stand over the market.
fn cathedral(pen: Pen) {
  stone = "#e2b898"
  polygon(
    pen,
    [
      Vector(-40.0, 0.0), Vector(-40.0, -100.0), Vector(0.0, -146.0), Vector(40.0, -100.0),
      Vector(40.0, 0.0),
    ],
    stone,
  )
  disc(pen, 0.0, -96.0, 13.0, "#f5dab8")
  for x in [-44.0, 44.0] {
    block(pen, x - 17.0, -170.0, 34.0, 170.0, stone)
    polygon(pen, [Vector(x - 19.0, -169.0), Vector(x, -248.0), Vector(x + 19.0, -169.0)], "#dca688")
    for top in [-158.0, -112.0] {
      brush.almond(pen, Vector(x, top), Vector(x, top + 32.0), 10.0, "#f5dab8")
    }
  }
}

fn palm(pen: Pen) {
  crown = Vector(14.0, -210.0)
  pen.begin_path()
  pen.move_to(0, 0)
  pen.quadratic_curve_to(-12, -110, crown.x, crown.y)
  brush.stroke(pen, near_haze, 7.0)
  for frond in -4..=4 {
    angle = F64(frond) * 0.55
    brush.almond(
      pen,
      crown,
      crown + Vector(angle.sin() * 74.0, 8.0 - angle.cos() * 54.0),
      15.0,
      "#adbc98",
    )
  }
}

// Another seller, with her cloth stacked under a parasol.
fn neighbor(pen: Pen, number: Int) {
  brush.almond(pen, Vector(-66.0, 1.0), Vector(66.0, 1.0), 12.0, "#a8653a30")
  line(pen, Vector {}, Vector(0.0, -100.0), "#b98b68", 3.0)
  for (span, color) in [
    (62.0, faded_dyes[number % 4]),
    (38.0, "#f7e6c8"),
    (13.0, faded_dyes[number % 4]),
  ] {
    pen.begin_path()
    pen.ellipse(0, -84, span, 26, 0, pi, 0)
    brush.fill(pen, color)
  }

  block(pen, -46.0, -22.0, 56.0, 22.0, "#c79a72")
  for fold in 0..6 {
    block(
      pen,
      -44.0 + 27.0 * F64(fold % 2),
      -29.0 - 7.0 * F64(fold / 2),
      25.0,
      6.0,
      faded_dyes[(number + fold + fold / 2) % 4],
    )
  }

  polygon(
    pen,
    [Vector(19.0, 0.0), Vector(23.0, -49.0), Vector(39.0, -49.0), Vector(44.0, 0.0)],
    faded_dyes[(number + 1) % 4],
  )
  disc(pen, 31.0, -56.0, 7.0, "#94654b")
  brush.almond(pen, Vector(22.0, -60.0), Vector(43.0, -68.0), 11.0, faded_dyes[(number + 2) % 4])
}

fn mat(pen: Pen) {
  pen.save()
  pen.transform(1, 0, depth.x / 100.0, depth.y / 100.0, 0, ground)
  (left, span) = (counter_side, mat_end + 14.0 - counter_side)
  block(pen, left - 4.0, -22.0, span + 12.0, 134.0, "#6e34182c")
  block(pen, left, -19.0, span, 130.0, "#ecd5a0")
  for column in 0..46 {
    for row in 0..13 {
      if (column + row) % 2 == 0 {
        block(
          pen,
          left + span * F64(column) / 46.0,
          -19.0 + 10.0 * F64(row),
          span / 46.0,
          10.0,
          "#e0c388",
        )
      }
    }
  }

  for edge in [-14.0, 103.0] { block(pen, left, edge, span, 3.0, "#b8543a") }
  block(pen, left + span - 12.0, -19.0, 6.0, 130.0, "#b8543a")
  blend(pen, Vector(left, 0.0), Vector(left + 220.0, 0.0), ["#4a1d0c60", "#4a1d0c00"])
  pen.fill_rect(left, 0, 220, 104)
  pen.restore()
}

fn cabinet(pen: Pen) {
  (top, foot) = (Vector(counter_side, counter_top), Vector(counter_side, ground))
  brush.path(pen, [top, foot, foot + depth, top + depth])
  blend(pen, top, foot, ["#1c3d45", "#2f6068"])
  pen.fill()
  for share in [0.2, 0.4, 0.6, 0.8] {
    line(pen, top + depth * share, foot + depth * share, "#16323a80", 1.5)
  }

  block(pen, 0.0, counter_top, counter_side, ground - counter_top, "#3f7f84")
  for x in [45.0, 90.0, 135.0, 180.0] {
    block(pen, x, counter_top, 1.5, ground - counter_top, "#2f6068")
  }

  block(pen, 0.0, ground - 16.0, counter_side, 16.0, "#2a565d")
  placed(pen, Vector(96.0, 440.0), -0.03, 1.0, () => signboard(pen))
}

fn signboard(pen: Pen) {
  block(pen, -74.0, -62.0, 148.0, 124.0, "#b8432c")
  block(pen, -69.0, -57.0, 138.0, 114.0, "#f9ebc8")
  pen.text_align = :center
  for (words, size, y, color) in [
    ("Chez", 19, -27, "#191538"), ("NANA", 39, 11, "#b8432c"), ("PAGNES WAX", 16, 39, "#191538"),
  ] {
    pen.font = "bold {size}px Georgia, serif"
    pen.fill_style = color
    pen.fill_text(words, 0, y, 126)
  }
}

fn awning(pen: Pen) {
  for stripe in 0..12 {
    x = 24.0 + 48.0 * F64(stripe)
    line(
      pen,
      Vector(x, -30.0),
      Vector(x, 24.0 - 3.2 * F64(stripe)),
      if stripe % 2 == 0 { "#cf5239" } else { "#fbefd3" },
      48.5,
    )
  }
}
