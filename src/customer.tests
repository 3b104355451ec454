test "every style and physique turns up in the first hundred seeds" {
  customers = List.filled_by(100, seed => walk_in(seed))
  expect Style.all.all(style => customers.any(customer => customer.style == style))
  expect Physique.all.all(shape => customers.any(customer => customer.looks.physique == shape))
}

test "his hair, shirt and hat stand out from each other" (seed: Int) {
  colours = walk_in(seed).looks.colours
  expect colours.hair != colours.shirt
    and colours.hair != colours.hat
    and colours.hat != colours.shirt
}

test "late in the haircut he's well off balance, and at the end he stands straight" (seed: Int) {
  lean = visit(seed, each(30, 40, 50)).lean
  expect max(lean.left.abs(), lean.forward.abs()) >= 12
  expect visit(seed, 60).lean == Lean { left: 0, forward: 0 }
}
