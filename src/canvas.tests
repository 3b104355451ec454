test "a ball rests on the ground in the middle of the frame" {
  var canvas = Canvas(0)
  canvas.ball(vec3(0, 3, 0), 3, :red)
  expect canvas.at(63, 97)?.ink == :red and canvas.at(64, 97)?.ink == :red
  expect canvas.at(64, 98) is none
  expect canvas.at(61, 95) is not none and canvas.at(60, 95) is none
  expect canvas.at(66, 95) is not none and canvas.at(67, 95) is none
}

test "the nearer ball hides the other, whichever is drawn first" {
  var canvas = Canvas(0)
  balls = [(vec3(0, 9, 5), Ink.red), (vec3(0, 9, -5), Ink.white)]
  first = each(0, 1)
  for (at, ink) in [balls[first], balls[1 - first]] { canvas.ball(at, 3, ink) }
  expect canvas.at(64, 89)?.ink == :red
}

test "his left is on our right until he turns his back" {
  (degrees, column) = each((F32(0), 84), (F32(180), 43))
  var canvas = Canvas(degrees)
  canvas.ball(vec3(20.5, 0.5, 0), 0.4, :red)
  expect canvas.at(column, 97)?.ink == :red
}

test "a stain follows the model as it turns" {
  var canvas = Canvas(180)
  canvas.ball(vec3(0, 10, 0), 8, :skin)
  canvas.stain(Place.identity(), :skin, :stubble, point => point.x > 0)
  expect canvas.at(60, 88)?.ink == :stubble and canvas.at(68, 88)?.ink == :skin
}
