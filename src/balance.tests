import ./hair { Offset, Spot }

fn tuft(left: Offset, forward: Offset, puffs: Size) -> Lock {
  at = Spot { left, up: 200, forward }
  Lock { root: at, puffs: List.filled(puffs, Puff { at, radius: 30 }) }
}

test "a tower drags him sideways, and a back tuft tips him onto his heels" {
  expect lean_under([tuft(150, 0, 200)]) == Lean { left: 20, forward: 0 }
  expect lean_under([tuft(0, -150, 200)]) == Lean { left: 0, forward: -20 }
}

test "two towers balance each other" {
  expect lean_under([tuft(150, 0, 200), tuft(-150, 0, 200)]) == Lean { left: 0, forward: 0 }
}

test "the heavier side wins, and so does the one that sticks out further" {
  expect lean_under([tuft(150, 0, 20), tuft(-150, 0, 30)]).left < 0
  expect lean_under([tuft(200, 0, 20), tuft(-150, 0, 20)]).left > 0
}

test "a bigger tower never tips him less" (left: Offset, puffs: u8, extra: u8) {
  bigger = lean_under([tuft(left, 0, Int(puffs) + Int(extra))])
  expect lean_under([tuft(left, 0, puffs)]).left.abs() <= bigger.left.abs()
}

test "he leans in the direction of the pull" {
  expect lean_under([tuft(200, -50, 500)]) == Lean { left: 21, forward: -6 }
}
