// Paints a buyer, in a wrapper and a head tie. Her colors are stronger than the far market's, and
// softer than the cloth's.
import browser
import math { pi, tau }

import ./brush { Pen, almond, disc, fill, line, placed, polygon }
import ./day { BuyerNumber }
import ./motifs
import ./prints { Print }
import ./vector { Vector }

// Her canvas is this big, in the stage's pixels, and she stands at the middle of its foot.
const width = 150.0
const height = 360.0
const ink = "#3a2420"

table Outfit | wrapper: Literal | blouse: Literal | trim: Literal | skin: Literal {
  teal       | "#3f8f8a"        | "#d9694a"       | "#e8a63a"     | "#7a4a32"
  brick      | "#c4593c"        | "#e0a838"       | "#3d5a80"     | "#5f3a28"
  plum       | "#7d5a9b"        | "#6aa89e"       | "#e58b6d"     | "#8a573a"
  ochre      | "#d99a2b"        | "#4f7f6a"       | "#b8432c"     | "#6b412c"
  slate      | "#4468a0"        | "#dd7f6b"       | "#f7e6c8"     | "#7a4a32"
  moss       | "#5f9150"        | "#8a6aa8"       | "#c4593c"     | "#583524"
  rose       | "#cc6480"        | "#3f6f84"       | "#f0c562"     | "#845236"
  cocoa      | "#8d5a3c"        | "#8fc0b4"       | "#e8734a"     | "#63402c"
}

// The parcel is the print that she has bought, if she has.
pub fn paint(pen: Pen, buyer: BuyerNumber, parcel: Print?) {
  outfit = Outfit.all[buyer - 1]
  zoom = F64(pen.canvas.width) / width
  placed(pen, Vector(width / 2.0, height - 10.0) * zoom, 0.0, zoom, () => {
    almond(pen, Vector(-58.0, 0.0), Vector(62.0, 0.0), 16.0, "#6e341840")
    wrapper(pen, outfit)
    blouse(pen, outfit)
    head(pen, outfit)
    if parcel is some(print) { folded(pen, print) }
    arms(pen, outfit, parcel is not none)
  })
}

fn wrapper(pen: Pen, outfit: Outfit) {
  for side in [-1.0, 1.0] {
    line(pen, Vector(13.0 * side, -24.0), Vector(13.0 * side, -6.0), outfit.skin, 10.0)
    almond(pen, Vector(13.0 * side - 17.0, -2.0), Vector(13.0 * side + 8.0, -3.0), 10.0, ink)
  }

  pen.begin_path()
  pen.move_to(-25, -172)
  pen.bezier_curve_to(-50, -130, -34, -70, -33, -18)
  pen.quadratic_curve_to(0, -10, 35, -18)
  pen.bezier_curve_to(36, -70, 50, -130, 25, -172)
  fill(pen, outfit.wrapper)
  pen.save()
  pen.clip()
  for row in 0..8 {
    for column in -2..=2 {
      (x, y) = (22.0 * F64(column) + 11.0 * F64(row % 2), -42.0 - 17.0 * F64(row))
      almond(pen, Vector(x, y - 6.0), Vector(x, y + 6.0), 7.0, outfit.trim)
    }
  }

  line(pen, Vector(-40.0, -24.0), Vector(40.0, -24.0), outfit.trim, 5.0)
  polygon(
    pen,
    [Vector(8.0, -172.0), Vector(60.0, -172.0), Vector(60.0, 0.0), Vector(20.0, 0.0)],
    "#2a0c1c24",
  )
  pen.restore()
}

fn blouse(pen: Pen, outfit: Outfit) {
  pen.begin_path()
  pen.move_to(-28, -232)
  pen.quadratic_curve_to(-34, -200, -23, -178)
  pen.line_to(-38, -152)
  pen.quadratic_curve_to(0, -140, 38, -152)
  pen.line_to(23, -178)
  pen.quadratic_curve_to(34, -200, 28, -232)
  pen.quadratic_curve_to(0, -244, -28, -232)
  fill(pen, outfit.blouse)
  line(pen, Vector(-22.0, -177.0), Vector(22.0, -177.0), outfit.trim, 6.0)
}

// She looks toward the counter.
fn head(pen: Pen, outfit: Outfit) {
  line(pen, Vector(0.0, -250.0), Vector(0.0, -236.0), outfit.skin, 13.0)
  pen.begin_path()
  pen.arc(0, -238, 14, 0, pi)
  fill(pen, outfit.skin)
  for bead in 1..=5 {
    angle = F64(bead) * pi / 6.0
    disc(pen, 13.0 * angle.cos(), -238.0 + 13.0 * angle.sin(), 2.6, outfit.trim)
  }

  pen.begin_path()
  pen.ellipse(-1, -263, 16, 19, 0, 0, tau)
  fill(pen, outfit.skin)
  for x in [-10.0, 1.0] { disc(pen, x, -264.0, 1.9, "#1d100e") }
  pen.begin_path()
  pen.arc(-4, -258, 6, 0.2 * pi, 0.8 * pi)
  brush.stroke(pen, "#fbefd3", 1.8)
  disc(pen, 15.0, -253.0, 3.6, "#ffc013")

  knot = Vector(8.0, -286.0)
  for tip in [Vector(38.0, -300.0), Vector(20.0, -316.0), Vector(-12.0, -312.0)] {
    almond(pen, knot, tip, 17.0, outfit.trim)
  }

  pen.begin_path()
  pen.ellipse(1, -282, 22, 13, 0.16, 0, tau)
  fill(pen, outfit.wrapper)
  line(pen, Vector(-16.0, -279.0), Vector(18.0, -286.0), outfit.trim, 2.5)
}

// One hand is on her hip. The other steadies what she's carrying, if anything.
fn arms(pen: Pen, outfit: Outfit, is_carrying: Bool) {
  on_hip = [Vector(31.0, -224.0), Vector(56.0, -194.0), Vector(31.0, -168.0)]
  other = if is_carrying {
    [Vector(-31.0, -224.0), Vector(-56.0, -256.0), Vector(-46.0, -296.0)]
  } else {
    [Vector(-31.0, -224.0), Vector(-43.0, -186.0), Vector(-47.0, -146.0)]
  }

  for arm in [on_hip, other] {
    brush.path(pen, arm)
    brush.stroke(pen, outfit.skin, 10.5)
    disc(pen, arm[0].x, arm[0].y + 2.0, 13.0, outfit.blouse)
  }
}

// She carries her cloth on her head.
fn folded(pen: Pen, print: Print) {
  for y in [-296.0, -303.0] {
    line(pen, Vector(-50.0, y), Vector(50.0, y), print.dyes.ink, 9.0)
    line(pen, Vector(-50.0, y), Vector(50.0, y), print.dyes.ground, 5.5)
  }

  (left, right, rise) = (Vector(-52.0, -307.0), Vector(52.0, -307.0), Vector(7.0, -32.0))
  brush.path(pen, [left, right, right + rise, left + rise, left])
  brush.stroke(pen, print.dyes.ink, 3.0)
  pen.save()
  pen.clip()
  placed(pen, Vector(-56.0, -345.0), 0.0, 0.5, () => motifs.stamp_repeat(pen, print))
  pen.restore()
}
