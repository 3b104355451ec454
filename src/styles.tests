import ./balance { lean_under }

fn grown(style: Style, seed: Int) -> Hairdo {
  var rng = random.new(seed)
  grow(style, edit rng)
}

test "every style is magnificent, and is level from side to side until it's cut" (seed: Int) {
  locks = grown(each(Style.all), seed).locks
  expect locks.any(lock => lock.puffs.any(puff => in_pixels(puff.at).length() > 2 * head_radius))
  expect lean_under(locks).left == 0
}

test "every lock starts on the scalp and has no gaps, so no hair is left floating" (seed: Int) {
  for lock in grown(each(Style.all), seed).locks {
    expect lock.puffs[0].at == lock.root
    expect (in_pixels(lock.root).length() - head_radius).abs() < 0.2
    for i in 1..lock.puffs.size {
      (a, b) = (lock.puffs[i - 1], lock.puffs[i])
      expect (in_pixels(a.at) - in_pixels(b.at)).length() * 10 < F32(a.radius + b.radius)
    }
  }
}

test "one surviving chimney drags him sideways" (seed: Int) {
  lean = lean_under(grown(:chimneys, seed).clip(50).remaining)
  expect lean.left.abs() >= 16 and lean.forward.abs() <= 8
}

test "the cockerel's tail tips him onto his heels" (seed: Int) {
  expect lean_under(grown(:cockerel, seed).clip(50).remaining).forward <= -16
}

test "uncut, he carries any style well, unless it sticks out in front or behind" (seed: Int) {
  style = each(Style.all.filter(style => style is not :bowsprit | :cockerel))
  expect lean_under(grown(style, seed).locks).forward.abs() <= 12
}
