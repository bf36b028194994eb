import random

import ./friction { Finish }
import ./helpers/playing { fresh }
import ./seller { Seller }
import ./vector { Vector }

const in_the_way = "Something's in the way. Try lifting it."
const gives = "The pull wins, and the fold gives."
const holds = "Friction is holding this fold."

// What a player sees of a pinched fold after one step.
data Sight { place: Vector, is_winning: Bool }

// The note that's due, from all that has been seen of this pinch. A second is 480 steps, and a
// quarter of an inch is 2.5 pixels.
fn note_for(sights: [Sight]) -> Literal {
  if not sights[sights.size - 1].is_winning { return holds }
  if sights.size <= 480 { return gives }
  second = sights[sights.size - 481..]
  is_stuck =
    second.all(sight => sight.is_winning and (sight.place - second[0].place).length() < 2.5)
  if is_stuck { in_the_way } else { gives }
}

fn flung_twice(finish: Finish) -> Seller {
  var seller = fresh(finish)
  for _ in 0..2 {
    while not seller.is_at_rest { seller.step() }
    seller.start(:fling)
  }

  while not seller.is_at_rest { seller.step() }
  seller
}

test "whichever fold is pulled, and however, the note follows what it has done in the last second" {
  set_time_limit(300s)
  var rng = random.new(each(0..3)), seller = flung_twice(each(Finish.stiff, Finish.washed))
  var notes = Set<Text>()
  for _ in 0..6 {
    joints = List.filled_by(seller.stall.cloth.points.size, at => Size(at))
    buried = joints.filter(joint => seller.stall.is_covered(joint))
    joint = buried[rng.below(buried.size)]
    seller.hand_over(joint)
    var sights = List<Sight>()
    for _ in 0..3 {
      // The hand eases off, or presses into the mat or toward its end, and may creep as it does.
      start = seller.stall.place(joint)
      way = [Vector(0.5, 0.0), Vector(0.0, 60.0), Vector(200.0, 0.0)][rng.below(3)]
      creep = Vector([0.0, -0.003, -0.01][rng.below(3)], 0.0)
      for step in 0..300 + rng.below(900) {
        seller.guide_hand(start + way + creep * F64(step))
        seller.step()
        tug = seller.stall.tug()
        is_winning = tug is some(fold) and fold.pull > fold.friction()
        sights.push(Sight { place: seller.stall.place(joint), is_winning })
        words = advice(seller.stall)
        if tug is some(fold) and fold.friction() < 2000 {
          expect words == note_for(sights)
          notes.add(words)
        } else {
          expect words != in_the_way
        }
      }
    }
  }

  expect notes.has(in_the_way) and notes.has(gives) and notes.has(holds)
}

test "the last bolt's cloth isn't said to be on the mat while its tail is on the board" {
  set_time_limit(120s)
  var seller = Seller()
  for bolt in 0..4 {
    seller.take_bolt(bolt)
    seller.start(:lower)
    while seller.stall.wound() > 0 { seller.step() }
  }

  expect advice(seller.stall) == "Pinch a buried fold by its pale edge, and tug."
  while seller.stall.is_attached() { seller.step() }
  expect advice(seller.stall).starts_with("All four bolts are on the mat.")
}
