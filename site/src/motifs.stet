// Stamps a print's design. Each motif is drawn round the origin, in a cell that's 100 across.
import browser
import math { pi, tau }
import random

import ./brush { Pen, almond, disc, fill, line, placed, stroke }
import ./prints { Dyes, Print, undyed }
import ./vector { Vector }

pub const cloth_width = 240.0
pub const repeat_length = 180.0

// Covers one repeat, and enough on either side that its ends match.
pub fn stamp_repeat(pen: Pen, print: Print) {
  brush.block(pen, 0.0, -repeat_length, cloth_width, 3.0 * repeat_length, print.dyes.ground)
  for repeat in -1..=1 {
    placed(pen, Vector(0.0, F64(repeat) * repeat_length), 0.0, 1.0, () => crackle(pen, print))
  }

  cell = repeat_length / F64(print.rows)
  for column in -2..=2 {
    is_dropped = column % 2 != 0
    for row in -1..=print.rows {
      middle = Vector(
        cloth_width / 2.0 + F64(column) * cell * 0.9,
        (F64(row) + (if is_dropped { 0.5 } else { 0.0 })) * cell,
      )
      slant = if print.motif == :sugarcane {
        0.0
      } else if is_dropped {
        -print.slant
      } else {
        print.slant
      }

      placed(pen, middle, slant + pi, cell / 100.0, () => stamp(pen, print))
    }
  }

  for edge in [0.0, cloth_width] {
    brush.block(pen, edge - 7.0, -repeat_length, 14.0, 3.0 * repeat_length, print.dyes.ink)
    brush.block(pen, edge - 5.5, -repeat_length, 11.0, 3.0 * repeat_length, print.dyes.ground)
  }
}

// Dye seeps through cracks in the wax, and leaves fine veins and specks.
fn crackle(pen: Pen, print: Print) {
  var rng = random.new(print.crackle_seed)
  for _ in 0..70 {
    var vein: List<Vector> = [Vector(rng.float() * cloth_width, rng.float() * repeat_length)]
    for at in 0..4 {
      vein.push(vein[at] + Vector(rng.float() * 14.0 - 3.0, rng.float() * 14.0 - 7.0))
    }

    brush.path(pen, vein)
    stroke(pen, "{print.dyes.ink}55", 0.6)
    disc(pen, rng.float() * cloth_width, rng.float() * repeat_length, 1.0, "{undyed}aa")
  }
}

fn stamp(pen: Pen, print: Print) {
  match print.motif {
    :eyes => eye(pen, print.dyes, print.detail)
    :records => record(pen, print.dyes, print.detail)
    :flowers => flower(pen, print.dyes, print.detail)
    :fans => fan(pen, print.dyes, print.detail)
    :swallows => swallow(pen, print.dyes)
    :sugarcane => cane(pen, print.dyes, print.detail)
    :leaves => leaf(pen, print.dyes, print.detail)
  }
}

fn ray(angle: F64, length: F64) -> Vector { Vector(angle.sin(), -angle.cos()) * length }

// The angle of one of several rays that fan out evenly on both sides of straight up.
fn fanned(at: Int, count: Int, spread: F64) -> F64 { (F64(at) / F64(count - 1) - 0.5) * spread }

fn ring_of_dots(pen: Pen, count: Int, radius: F64, size: F64, color: Str) {
  for at in 0..count {
    dot = ray(tau * F64(at) / F64(count), radius)
    disc(pen, dot.x, dot.y, size, color)
  }
}

fn eye(pen: Pen, dyes: Dyes, lashes: Int) {
  for at in 0..lashes {
    for side in [0.0, pi] {
      tip = ray(side + fanned(at, lashes, 1.9), 46.0)
      almond(pen, tip * 0.3, tip, 8.0, dyes.bold)
      stroke(pen, dyes.ink, 2.0)
    }
  }

  almond(pen, Vector(-47.0, 0.0), Vector(47.0, 0.0), 48.0, undyed)
  stroke(pen, dyes.ink, 4.5)
  for (radius, color) in [(20.0, dyes.ink), (16.5, dyes.accent), (8.5, dyes.ink)] {
    disc(pen, 0.0, 0.0, radius, color)
  }

  disc(pen, 4.0, -4.0, 3.0, undyed)
}

fn record(pen: Pen, dyes: Dyes, grooves: Int) {
  rings = [
    (46.0, dyes.ink),
    (36.0, dyes.bold),
    (23.0, dyes.ink),
    (19.5, dyes.accent),
    (10.0, dyes.ink),
  ]
  for (radius, color) in rings { disc(pen, 0.0, 0.0, radius, color) }
  disc(pen, 0.0, 0.0, 5.0, undyed)
  ring_of_dots(pen, grooves * 4, 41.0, 2.3, undyed)
  ring_of_dots(pen, grooves * 2, 29.5, 3.0, dyes.ink)
}

fn flower(pen: Pen, dyes: Dyes, petals: Int) {
  for at in 0..petals {
    almond(pen, Vector {}, ray(tau * (F64(at) + 0.5) / F64(petals), 52.0), 20.0, dyes.accent)
    stroke(pen, dyes.ink, 2.0)
  }

  ring_of_dots(pen, petals, 25.0, 18.0, dyes.ink)
  ring_of_dots(pen, petals, 25.0, 15.0, dyes.bold)
  for at in 0..petals {
    almond(pen, Vector {}, ray(tau * F64(at) / F64(petals), 35.0), 8.0, undyed)
  }

  disc(pen, 0.0, 0.0, 13.0, dyes.ink)
  ring_of_dots(pen, petals, 7.0, 2.2, dyes.accent)
}

fn fan(pen: Pen, dyes: Dyes, ribs: Int) {
  pivot = Vector(0.0, 30.0)
  line(pen, pivot, Vector(0.0, 45.0), dyes.ink, 7.0)
  for at in 0..ribs {
    (angle, half) = (fanned(at, ribs, 1.4), 0.7 / F64(ribs - 1))
    brush.path(pen, [
      pivot,
      pivot + ray(angle - half, 62.0),
      pivot + ray(angle, 72.0),
      pivot + ray(angle + half, 62.0),
      pivot,
    ])
    fill(pen, if at % 2 == 0 { dyes.bold } else { undyed })
    stroke(pen, dyes.ink, 3.0)
    spot = pivot + ray(angle, 55.0)
    disc(pen, spot.x, spot.y, 3.2, dyes.ink)
  }

  disc(pen, pivot.x, pivot.y - 4.0, 11.0, dyes.accent)
  stroke(pen, dyes.ink, 3.0)
}

fn swallow(pen: Pen, dyes: Dyes) {
  disc(pen, 0.0, 0.0, 45.0, dyes.bold)
  stroke(pen, dyes.ink, 3.0)
  disc(pen, 0.0, 0.0, 36.0, undyed)
  for side in [-1.0, 1.0] {
    pen.begin_path()
    pen.move_to(0, -15)
    pen.quadratic_curve_to(30.0 * side, -30, 40.0 * side, 12)
    pen.quadratic_curve_to(22.0 * side, -8, 0, 4)
    fill(pen, dyes.ink)
    almond(pen, Vector(0.0, 2.0), Vector(13.0 * side, 38.0), 6.0, dyes.ink)
  }

  almond(pen, Vector(0.0, -34.0), Vector(0.0, 20.0), 16.0, dyes.ink)
  almond(pen, Vector(0.0, -18.0), Vector(0.0, 8.0), 8.0, dyes.accent)
}

fn cane(pen: Pen, dyes: Dyes, ridges: Int) {
  for top in [-50.0, 0.0] {
    for side in [-1.0, 1.0] {
      almond(
        pen,
        Vector(16.0 * side, top + 44.0),
        Vector(44.0 * side, top + 8.0),
        13.0,
        dyes.accent,
      )
      stroke(pen, dyes.ink, 2.0)
    }

    pen.begin_path()
    pen.round_rect(-19, top + 2.0, 38, 46, 10)
    fill(pen, if top < 0.0 { dyes.bold } else { undyed })
    stroke(pen, dyes.ink, 4.0)
    for at in 0..ridges {
      x = fanned(at, ridges, 24.0)
      line(pen, Vector(x, top + 10.0), Vector(x, top + 38.0 - x.abs()), dyes.ink, 1.5)
    }
  }
}

fn leaf(pen: Pen, dyes: Dyes, lobes: Int) {
  base = Vector(0.0, 14.0)
  line(pen, base, Vector(4.0, 46.0), dyes.ink, 4.0)
  for at in 0..lobes {
    angle = fanned(at, lobes, 3.9)
    tip = base + ray(angle, 62.0 - 10.0 * angle.abs())
    almond(pen, base, tip, 22.0, if at % 2 == 0 { dyes.bold } else { dyes.accent })
    stroke(pen, dyes.ink, 3.0)
    line(pen, base, base.toward(tip, 0.75), dyes.ink, 1.6)
  }

  disc(pen, base.x, base.y, 5.0, undyed)
}
