import ./helpers/playing { lower_to }
import ./seller { Seller }
import ./stage
import ./vector { Vector }

// A level length, which begins at a place and runs to the right in steps of a tenth of an inch.
data Laid { bolt: BoltId, strips: Int, x: F64, y: F64 }

fn laid_out(lengths: [Laid]) -> Cloth {
  var cloth = Cloth()
  for laid in lengths {
    expect cloth.begin(laid.bolt, stage.point_at(Vector(laid.x, laid.y)))
    for strip in 1..=laid.strips {
      expect cloth.unwind(stage.point_at(Vector(laid.x + F64(strip), laid.y)))
    }
  }

  cloth
}

// Which of the lengths she takes, counted from the earliest cut.
fn taken_from(cloth: Cloth, order: Order) -> Int? {
  hem = try length_for(cloth, order)?.hem
  cloth.stock.joints[..hem].count(joint => joint is :hem)
}

test "she takes the shortest length that will do, and of equals the earliest cut" {
  var cloth = laid_out([
    Laid { bolt: 0, strips: 35, x: 0.0, y: 0.0 },
    Laid { bolt: 0, strips: 72, x: 100.0, y: 0.0 },
    Laid { bolt: 1, strips: 36, x: 200.0, y: 0.0 },
    Laid { bolt: 0, strips: 37, x: 300.0, y: 0.0 },
    Laid { bolt: 0, strips: 37, x: 400.0, y: 0.0 },
    Laid { bolt: 2, strips: 40, x: 500.0, y: 0.0 },
  ])
  for (bolt, yards, taken) in [(0, 1, some(3)), (0, 2, 1), (0, 3, none), (1, 1, 2), (2, 1, none)] {
    expect taken_from(cloth, Order { bolt, yards }) == taken
  }

  cloth.cut()
  expect taken_from(cloth, Order { bolt: 2, yards: 1 }) == 5
}

type Slot = Int where 0 <= it <= 5
type Choice = Int where 0 <= it <= 2
data Drawn { is_hers: Bool, size: Choice, slot: Slot }

// This model knows only where each length begins and ends. They're all level, so one is over
// another if they overlap and it's no more than 40 pixels higher.
test "she takes what a plain model of the rule does" (drawn: [Drawn; 5], is_last_cut: Bool) {
  lengths = List.filled_by(5, at => Laid {
    bolt: if drawn[at].is_hers { 0 } else { 1 },
    strips: [35, 36, 42][drawn[at].size],
    x: 36.0 * F64(drawn[at].slot),
    y: [0.0, 41.0, 20.0, -20.0, 81.0][at],
  })

  var cloth = laid_out(lengths), best: Int? = none
  if is_last_cut { cloth.cut() }
  for at, laid in lengths {
    is_covered = lengths.any(other => {
      0.0 < laid.y - other.y <= 40.0
        and other.x <= laid.x + F64(laid.strips)
        and laid.x <= other.x + F64(other.strips)
    })

    if laid.bolt != 0 or laid.strips < 36 or is_covered or (at == 4 and not is_last_cut) {
      continue
    }

    if best is none or (best is some(earlier) and laid.strips < lengths[earlier].strips) {
      best = at
    }
  }

  expect taken_from(cloth, Order { bolt: 0, yards: 1 }) == best
}

// The most yards of the first bolt that any of a great many buyers asks for.
fn most_asked(stall: Stall) -> Int {
  asked = List.filled_by(200, seed => next_order(stall, seed, 2) else panic("there's cloth left"))
  asked.filter(order => order.bolt == 0).map(order => Int(order.yards)).max() else 0
}

test "a buyer asks for as much as there is in one piece, and no more" {
  set_time_limit(120s)
  var seller = Seller()
  lower_to(edit seller, 108)
  expect most_asked(seller.stall) == 4

  // That leaves 108 cut and 108 on the bolt, some of which is soon its attached end.
  seller.cut()
  expect most_asked(seller.stall) == 3
  lower_to(edit seller, 20)
  length = length_for(seller.stall.cloth, Order { bolt: 0, yards: 3 }) else panic("it's covered")
  seller.sell(length)
  expect most_asked(seller.stall) == 3
  lower_to(edit seller, 50)
  seller.cut()
  expect most_asked(seller.stall) == 1
}
