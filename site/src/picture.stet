// Paints all that moves, and the counter's top. Cloth can lie both behind and in front of that top,
// and of the chosen bolt.
import browser

import ./bolt { Pose, bare_radius }
import ./brush { Pen }
import ./counter { ShownBolt }
import ./drape { Panel, depth }
import ./fabric { Fabric }
import ./hiding { Showing }
import ./stage { counter_lip, counter_top, slab_thickness }
import ./stall { Stall }
import ./stock { StripCount }
import ./vector { Vector }

pub data Picture { pen: Pen, zoom: F64, fabrics: [Fabric] }

pub fn Picture.paint(self, stall: Stall, hand_offset: Vector) {
  @unskew()
  @pen.clear_rect(0, 0, stage.width, stage.height)
  loose = drape.loose_panels(stall)
  far_to_near = hiding.far_to_near(loose)
  @paint_shadow(loose)
  @paint_panels(far_to_near.filter(showing => is_under_counter(showing.panel)))
  @paint_slab()
  bolts = counter.shown_bolts(stall)
  pose = stall.pose()
  in_view = far_to_near.filter(showing => not is_under_counter(showing.panel))
  for shown in bolts {
    if shown.id == stall.chosen {
      @paint_panels(in_view.filter(showing => is_behind(showing.panel, pose)))
    }

    @paint_bolt_side(shown, stall.cloth.stock.tails[shown.id])
  }

  @paint_panels(in_view.filter(showing => not is_behind(showing.panel, pose)))
  @paint_slab_edge()
  for shown in bolts {
    @fabrics[shown.id].paint_bolt_end(@pen, shown.spiral, shown.back, shown.front)
  }

  for bolt, cloth in @fabrics {
    cloth.paint_selvedge(@pen, loose.filter(panel => panel.strip.bolt == bolt))
  }

  for mark in drape.yard_marks(stall) { @paint_yard_mark(mark) }
  if stall.hand is some(hand) {
    @paint_pinch(stall.place(hand.joint) + hand_offset, hand.place + hand_offset)
  }
}

// No dye is pure white, so this shows on any print.
fn Picture.paint_yard_mark(self, place: Vector) {
  for (color, reach) in [("#191538", 9.0), ("#ffffff", 6.0)] {
    (across, down) = (Vector(reach, 0.0), Vector(0.0, reach))
    brush.polygon(@pen, [place - across, place - down, place + across, place + down], color)
  }
}

// A line from the pinched cloth to the hand shows how hard it's pulling.
fn Picture.paint_pinch(self, pinch: Vector, hand: Vector) {
  for (color, grown) in [("#191538", 2.0), ("#fff3d9", 0.0)] {
    brush.line(@pen, pinch, hand, color, 2.5 + 2.0 * grown)
    brush.disc(@pen, pinch.x, pinch.y, 4.0 + grown, color)
    brush.disc(@pen, hand.x, hand.y, 9.0 + grown, color)
  }
}

fn is_under_counter(panel: Panel) -> Bool {
  panel.start.x < counter_lip - 4.0 and panel.start.y > counter_top + slab_thickness / 2.0
}

// A panel is behind a bolt if it's on the side of the board that faces away from the viewer.
fn is_behind(panel: Panel, pose: Pose) -> Bool {
  middle = panel.start.toward(panel.end, 0.5)
  (middle - pose.on_board(middle)).dot(depth) < 0.0
}

fn Picture.unskew(self) { @pen.set_transform(@zoom, 0, 0, @zoom, 0, 0) }

fn Picture.paint_panels(self, panels: [Showing]) {
  for showing in panels {
    @fabrics[showing.panel.strip.bolt].paint(@pen, showing.panel, showing.share, @zoom)
  }

  @unskew()
}

// Cloth shades the mat under it, and more so as it comes down.
fn Picture.paint_shadow(self, panels: [Panel]) {
  for (height, spread) in [(600.0, 26.0), (260.0, 18.0), (120.0, 11.0), (40.0, 5.0)] {
    low = panels.filter(panel => panel.start.y > stage.ground - height).map(panel => panel.start.x)
    left = Vector((low.min() else continue) - spread, stage.ground + 3.0)
    right = Vector((low.max() else continue) + spread, stage.ground + 3.0)
    brush.polygon(@pen, [left, right, right + depth, left + depth], "#4a1d0c18")
  }
}

fn Picture.paint_slab(self) {
  (left, lip) = (Vector(-depth.x, counter_top), Vector(counter_lip - 6.0, counter_top))
  below = lip + Vector(3.0, slab_thickness - 2.0)
  brush.polygon(@pen, [lip, below, below + depth, lip + depth], "#7d4522")
  brush.polygon(@pen, [left, lip, lip + depth, left + depth], "#bd7b44")
  for share in [0.25, 0.5, 0.75] {
    brush.line(@pen, left + depth * share, lip + depth * share, "#96592c", 1.2)
  }
}

fn Picture.paint_slab_edge(self) {
  middle = counter_top + slab_thickness / 2.0
  (left, lip) = (Vector(0.0, middle), Vector(counter_lip - slab_thickness / 2.0, middle))
  brush.line(@pen, left, lip, "#5e3016", slab_thickness)
  brush.line(@pen, left, lip, "#96562a", slab_thickness - 3.0)
}

fn Picture.paint_bolt_side(self, shown: ShownBolt, tail: StripCount) {
  (back, front, length) = (shown.back, shown.front, depth * 0.98)
  brush.path(@pen, [back, front, front + length, back + length, back])
  brush.stroke(@pen, "#8a6a3e", 2.0 * bare_radius - 3.0)
  brush.stroke(@pen, "#d9bf8b", 2.0 * bare_radius - 5.5)
  brush.fill(@pen, "#d9bf8b")
  @paint_panels(drape.wound_panels(shown.id, tail, shown.spiral)
    .map(panel => Showing { panel, share: 1.0 }))
}
