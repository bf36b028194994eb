import test_tabs { BrowserTab, TestColor, css }

import ./helpers/screen { scale }
import ./helpers/twins { Twins }
import ./seller { Move }
import ./stock { Strip }

with test_tabs

// A spot on the cloth: its strip, and how far it is along the strip and across it, from 0 to 1.
data Spot { strip: Strip, along: F64, across: F64 }

// A strip's near selvedge.
data Edge { strip: Strip, start: Vector, end: Vector }

// Every strip in the stall, whether it's loose or wound.
fn edges_of(shown: Stall) -> List<Edge> {
  var edges = List<Edge>()
  for at, joint in shown.cloth.stock.joints {
    :after(strip) = joint else continue
    edges.push(Edge { strip, start: shown.place(at - 1), end: shown.place(at) })
  }

  for bolt in counter.shown_bolts(shown) {
    for inside in 0..bolt.spiral.size - 1 {
      strip = Strip { bolt: bolt.id, number: shown.cloth.stock.tails[bolt.id] - 1 - inside }
      edges.push(Edge { strip, start: bolt.spiral[inside + 1], end: bolt.spiral[inside] })
    }
  }

  edges
}

// The cloth that's behind a pixel, nearest first. Each strip runs back from its selvedge by 212
// pixels to the right and 104 up, so the nearest is the least far across.
fn spots_behind(edges: [Edge], pixel: Vector) -> List<Spot> {
  slant = Vector(212.0, -104.0)
  var spots = List<Spot>()
  for edge in edges {
    if not (-222.0 < edge.start.x - pixel.x < 11.0 and -11.0 < edge.start.y - pixel.y < 115.0) {
      continue
    }

    (offset, line) = (pixel - edge.start, edge.end - edge.start)
    (along, across) =
      (offset.cross(slant) / line.cross(slant), line.cross(offset) / line.cross(slant))
    if 0.0 <= along <= 1.0 and 0.0 <= across <= 1.0 {
      spots.push(Spot { strip: edge.strip, along, across })
    }
  }

  spots.sorted_by(spot => (spot.across * 1000.0).to_int_clamped())
}

// A bolt's swatch is one repeat of its print: 18 strips, and the nearer 180 of its 240 pixels. This
// leaves out the rest, and the selvedge.
fn swatch_color(tab: BrowserTab, edges: [Edge], pixel: Vector) -> TestColor? {
  spot = try spots_behind(edges, pixel).first()
  if not (0.05 < spot.across < 0.74) { return none }
  inches = F64(spot.strip.number % 18) + spot.along
  swatch = css(".bolt:nth-child({spot.strip.bolt + 1}) .swatch")
  tab.color_at(swatch, spot.across * 240.0 * 62.0 / 180.0, inches * 62.0 / 18.0)
}

// Shade takes each dye toward the same near-black, so the way from there tells the dye.
fn from_shade(color: TestColor) -> [F64; 3] {
  [F64(color.r - 42), F64(color.g - 12), F64(color.b - 28)]
}

fn is_same_dye(a: TestColor, b: TestColor) -> Bool {
  (p, q) = (from_shade(a), from_shade(b))
  product(p, q) > 0.97 * (product(p, p) * product(q, q)).sqrt()
}

fn sunlit(dye: TestColor) -> TestColor {
  TestColor {
    r: dye.r + (255 - dye.r) / 7,
    g: dye.g + (255 - dye.g) / 7,
    b: dye.b + (255 - dye.b) / 7,
  }
}

fn product(p: [F64; 3], q: [F64; 3]) -> F64 { p[0] * q[0] + p[1] * q[1] + p[2] * q[2] }

// The dye that a pixel should have, unless it's too dark, or too near an edge, to be told for sure.
fn plain_dye(tab: BrowserTab, edges: [Edge], pixel: Vector) -> TestColor? {
  dye = try swatch_color(tab, edges, pixel)
  if dye.r + dye.g + dye.b < 200 { return none }
  for nudge in [Vector(1.0, 0.0), Vector(0.7, 0.7), Vector(0.0, 1.0), Vector(-0.7, 0.7)] {
    for distance in [-2.5, 2.5, -1.0, 1.0, -0.5, 0.5] {
      if not is_same_dye(try swatch_color(tab, edges, pixel + nudge * distance), dye) {
        return none
      }
    }
  }

  dye
}

// The end of a bolt shows its board and its selvedges, and none of its print.
fn is_on_end(bolt: ShownBolt, pixel: Vector) -> Bool {
  nearest = bolt.back.toward(bolt.front, pixel.share_along(bolt.back, bolt.front).clamp(0.0, 1.0))
  (pixel - nearest).length() < 30.0
}

// Returns false if there's no telling what the pixel should be.
fn check_pixel(
  tab: BrowserTab,
  edges: [Edge],
  bolts: [ShownBolt],
  pixel: Vector,
  zoom: F64,
) -> Bool {
  if bolts.any(bolt => is_on_end(bolt, pixel)) { return false }
  dye = plain_dye(tab, edges, pixel) else return false
  painted = tab.color_at(css(".cloth"), pixel.x * zoom, pixel.y * zoom)
  expect is_same_dye(painted, dye) or is_same_dye(painted, sunlit(dye))
  true
}

test "each pixel of cloth shows the nearest layer, in that strip's own slice of its own print" {
  set_time_limit(300s)
  var twins = Twins()
  twins.fling()
  twins.take_bolt(1)
  twins.fling()
  twins.take_bolt(2)
  twins.lower_to(36)
  (tab, shown) = (twins.tab, twins.seller.stall)
  (edges, bolts) = (edges_of(shown), counter.shown_bolts(shown))
  zoom = scale(tab)
  var on_counter = [0; 4], below = [0; 4], overlaps = 0
  for x in 0..1280 by 9 {
    for y in 0..680 by 7 {
      pixel = Vector(F64(x), F64(y))
      if not check_pixel(tab, edges, bolts, pixel, zoom) { continue }
      spots = spots_behind(edges, pixel)
      bolt = spots[0].strip.bolt
      if y < 330 { on_counter[bolt] += 1 } else { below[bolt] += 1 }
      if y >= 330 and spots.any(spot => spot.strip.bolt != bolt) { overlaps += 1 }
    }
  }

  // That has looked at all four bolts, three loose lengths, and one print lying over another.
  expect on_counter.all(count => count >= 5)
    and below[..3].all(count => count >= 20)
    and overlaps >= 50
}

// Checks the pixels round the chosen bolt. Returns how many have the bolt in front of loose cloth.
fn check_bolt(twins: Twins) -> Int {
  (tab, shown) = (twins.tab, twins.seller.stall)
  (edges, bolts) = (edges_of(shown), counter.shown_bolts(shown))
  zoom = scale(tab)
  first_wound = 216 - shown.wound()
  var hiding_cloth = 0
  for x in 330..580 by 9 {
    for y in 130..320 by 7 {
      pixel = Vector(F64(x), F64(y))
      if not check_pixel(tab, edges, bolts, pixel, zoom) { continue }
      numbers = spots_behind(edges, pixel)
        .filter(spot => spot.strip.bolt == shown.chosen)
        .map(spot => spot.strip.number)
      if numbers.first() is some(nearest)
          and nearest >= first_wound
          and numbers.any(number => number < first_wound) {
        hiding_cloth += 1
      }
    }
  }

  hiding_cloth
}

test "cloth that's whipped over the bolt by winding back goes behind it" {
  set_time_limit(120s)
  var twins = Twins()
  twins.keep_in_step()
  twins.press("Fling", :fling)
  twins.play(3)
  twins.press("Wind back", :wind_back)
  twins.play(12)
  expect check_bolt(twins) >= 10
}

test "as cloth whips round a turning bolt, each pixel shows whichever is nearer" {
  set_time_limit(300s)
  var twins = Twins(), hiding_cloth = 0
  twins.keep_in_step()
  presses = each(
    [("Fling", Move.fling, 3), ("Wind back", :wind_back, 20)][..],
    [("Snap", Move.snap, 4), ("Snap", :snap, 6), ("Wind back", :wind_back, 14)][..],
  )
  for (button, move, tenths) in presses {
    twins.press(button, move)
    for tenth in 1..=tenths {
      twins.play(1)
      if tenth % 3 == 0 { hiding_cloth += check_bolt(twins) }
    }
  }

  expect hiding_cloth >= 30
}

test "with 77 strips out, the pale edge has a mark at one yard and at two, and no others" {
  set_time_limit(240s)
  var twins = Twins()
  twins.lower_to(77)
  (tab, shown) = (twins.tab, twins.seller.stall)
  zoom = scale(tab)
  marked = List.filled_by(78, at => at).filter(at => {
    color = tab.color_at(css(".cloth"), shown.place(at).x * zoom, shown.place(at).y * zoom)
    (color.r, color.g, color.b) == (255, 255, 255)
  })

  expect marked == [36, 72]
}

// The discs come every 9 strips. The 139 that are sold are no multiple of that, so the wrong slices
// would show.
test "a length that's sewn on a bare board is painted in its own slices of the print" {
  set_time_limit(240s)
  var twins = Twins()
  twins.lower_to(77)
  twins.cut()
  twins.lower()
  twins.tab.click("Sell")
  twins.seller.sell(twins.seller.stall.last_cut() else panic("the rest has slipped off"))
  twins.sew_back()

  // This winds the end back too, and leaves the bolt on top of the stack, with nothing over it.
  twins.take_bolt(1)
  (tab, shown) = (twins.tab, twins.seller.stall)
  (edges, bolts) = (edges_of(shown), counter.shown_bolts(shown))
  numbers = edges.filter(edge => edge.strip.bolt == 0).map(edge => Int(edge.strip.number))
  expect numbers.sorted() == List.filled_by(77, number => number)

  zoom = scale(tab)
  var on_board = 0
  for x in 20..340 by 3 {
    for y in 40..200 by 3 {
      pixel = Vector(F64(x), F64(y))
      if not check_pixel(tab, edges, bolts, pixel, zoom) { continue }
      if spots_behind(edges, pixel)[0].strip.bolt == 0 { on_board += 1 }
    }
  }

  expect on_board >= 20
}
