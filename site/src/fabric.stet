// Paints cloth, a strip at a time, from a picture of one repeat of its print.
import browser

import ./bolt { bare_radius, half_board }
import ./brush { Pen }
import ./drape { Panel, depth }
import ./motifs { cloth_width, repeat_length }
import ./prints { Dyes, Print, strips_per_repeat }
import ./stage { strip_length }
import ./vector { Vector }

const sharpness = 2.0

// Each strip is painted this far over its neighbors, so that no seam shows.
const lap = 0.8

// Beside the repeat, the sheet has a ramp from sunlight to deep shade.
const ramp_left = cloth_width + 4.0
const ramp_width = 12.0
const margin = 4.0

pub data Fabric { sheet: HTMLCanvasElement, dyes: Dyes }

pub fn Fabric.new(print: Print) -> Fabric {
  height = repeat_length + 2.0 * margin
  pen = brush.spare_canvas(ramp_left + ramp_width, height, sharpness)
  pen.translate(0, margin)
  motifs.stamp_repeat(pen, print)

  // Faint creases run along the cloth.
  brush.blend(pen, Vector {}, Vector(cloth_width, 0.0), [
    "#ffffff14", "#20081400", "#20081418", "#ffffff10", "#20081408", "#20081424", "#2008140c",
    "#20081430",
  ])
  pen.fill_rect(0, -margin, ramp_left, height)
  pen.clear_rect(ramp_left, -margin, ramp_width, height)
  brush.blend(pen, Vector {}, Vector(0.0, repeat_length), [
    "#fff4d01c", "#2a0c1c10", "#2a0c1c3c", "#2a0c1c6c", "#2a0c1c98", "#2a0c1cc0",
  ])
  pen.fill_rect(ramp_left, -margin, ramp_width, height)
  Fabric { sheet: pen.canvas, dyes: print.dyes }
}

// Paints a share of a panel's width.
// This leaves the pen's transform changed. The zoom is the canvas's pixels to each of the stage's.
pub fn Fabric.paint(self, pen: Pen, panel: Panel, share: F64, zoom: F64) {
  (along, corner) = ((panel.end - panel.start) * (zoom / strip_length), panel.start * zoom)
  across = depth * (share * zoom)
  pen.set_transform(across.x, across.y, along.x, along.y, corner.x, corner.y)
  top = F64(panel.strip.number % strips_per_repeat) * strip_length
  @lay(pen, Vector(0.0, top - lap), Vector(cloth_width * share, strip_length + 2.0 * lap))

  if panel.end_shade < panel.start_shade { pen.transform(1, 0, 0, -1, 0, strip_length) }
  lightest = min(panel.start_shade, panel.end_shade) * repeat_length
  range = (panel.end_shade - panel.start_shade).abs() * repeat_length
  @lay(pen, Vector(ramp_left + margin, lightest), Vector(margin, range + 0.5))
}

fn Fabric.lay(self, pen: Pen, corner: Vector, size: Vector) {
  (from, span) = ((corner + Vector(0.0, margin)) * sharpness, size * sharpness)
  pen.draw_image(@sheet, from.x, from.y, span.x, span.y, 0, -lap, 1, strip_length + 2.0 * lap)
}

// The near edge of a length of cloth, which shows how it's folded.
pub fn Fabric.paint_selvedge(self, pen: Pen, panels: [Panel]) {
  pen.begin_path()
  for at, panel in panels {
    middle = panel.start.toward(panel.end, 0.5)
    if at == 0 or panels[at - 1].end != panel.start { pen.move_to(panel.start.x, panel.start.y) }
    pen.quadratic_curve_to(panel.start.x, panel.start.y, middle.x, middle.y)
    if panels.get(at + 1)?.start != panel.end { pen.line_to(panel.end.x, panel.end.y) }
  }

  brush.stroke(pen, @dyes.ink, 4.8)
  brush.stroke(pen, @dyes.ground, 3.4)
  brush.stroke(pen, "{prints.undyed}c0", 1.3)
}

// The near end of a bolt: its turns of cloth, and the board in the middle of them.
pub fn Fabric.paint_bolt_end(self, pen: Pen, spiral: [Vector], back: Vector, front: Vector) {
  brush.polygon(pen, spiral, @dyes.ink)
  brush.stroke(pen, @dyes.ink, 4.4)
  brush.stroke(pen, @dyes.ground, 1.6)
  brush.line(pen, back, front, "#8a6a3e", 2.0 * bare_radius - 3.0)
  brush.line(pen, back, front, "#efdcb0", 2.0 * bare_radius - 5.5)
}
