import ./stock { Strip }

fn level(left: F64, y: F64) -> Panel {
  (start, end) = (Vector(left, y), Vector(left + 10.0, y))
  Panel { strip: Strip { bolt: 0, number: 0 }, start, end, start_shade: 0.0, end_shade: 0.0 }
}

test "a buried layer is painted before the one that lies on it" {
  (low, high) = (level(400.0, 600.0), level(400.0, 595.0))
  expect far_to_near(each([low, high], [high, low])).map(showing => showing.panel) == [low, high]
}

test "a strip under a layer shows only until that layer hides it, and the layer shows whole" {
  var panels = List.filled_by(30, at => level(300.0 + 10.0 * F64(at), 574.0))
  panels.push(level(400.0, 600.0))
  for showing in far_to_near(panels) {
    // The layers are 26 apart, which is a quarter of the slant's rise.
    expect if showing.panel.start.y == 600.0 {
      0.25 <= showing.share < 0.4
    } else {
      showing.share == 1.0
    }
  }
}
