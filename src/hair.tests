// Ten rows of twelve locks, none of them on the middle line.
fn lawn() -> List<Lock> {
  List.filled_by(120, i => Lock {
    root: Spot { left: i % 12 * 10 - 55, up: 80, forward: i / 12 * 10 - 45 },
    puffs: [],
  })
}

test "no hair is gone at 0 seconds, and all of it at 60" {
  hairdo = Hairdo(lawn(), each(Route.all), each(Side.all))
  expect hairdo.clip(0).remaining.size == 120
  expect lawn().all(lock => hairdo.clip(0).remaining.has(lock))
  expect hairdo.clip(60).remaining.is_empty()
}

test "half way from ear to ear, just one side is left" {
  side = each(Side.all)
  haircut = Hairdo(lawn(), :ear_to_ear, side).clip(30)
  expect haircut.remaining.all(lock => lock.root.left * side.sign > 0)
  expect haircut.shaved.all(lock => lock.root.left * side.sign < 0)
}

test "the other routes end at the back and at the front" {
  side = each(Side.all)
  expect Hairdo(lawn(), :brow_to_nape, side).clip(45).remaining.all(lock => lock.root.forward < 0)
  expect Hairdo(lawn(), :nape_to_brow, side).clip(45).remaining.all(lock => lock.root.forward > 0)
}
