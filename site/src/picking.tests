import ./seller { Seller }

test "a press finds the hanging cloth, each bolt in the stack, or nothing" {
  var seller = Seller()
  for _ in 0..2000 { seller.step() }
  shown = seller.stall
  expect pick(shown, shown.place(5)) == Pick.joint(5)
  expect pick(shown, shown.place(4).toward(shown.place(5), 0.5) + depth * 0.8) == Pick.joint(5)
  expect pick(shown, shown.place(0) + Vector(0.0, 30.0)) == Pick.joint(0)
  expect pick(shown, Vector(110.0, 286.0)) == Pick.spare_bolt(3)
  expect pick(shown, Vector(90.0, 232.0)) == Pick.spare_bolt(2)
  expect pick(shown, Vector(200.0, 110.0)) == Pick.spare_bolt(1)
  expect pick(shown, Vector(900.0, 300.0)) is none
}
