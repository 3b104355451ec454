import ./canvas { Ink }
import ./pose as poses

// The columns of all the pixels that have this ink.
fn columns_of(frame: Canvas, ink: Ink) -> List<Int> {
  var columns = List<Int>()
  for row in 0..canvas.height {
    for column in 0..canvas.width {
      if frame.at(column, row)?.ink == ink { columns.push(column) }
    }
  }

  columns
}

fn portrait(victim: Victim, facing_degrees: F32) -> Canvas {
  var frame = Canvas(facing_degrees)
  draw_victim(edit frame, victim, poses.standing(victim.customer.looks.physique, space.origin))
  frame
}

test "the clippers turn hair into stubble" (seed: Int) {
  uncut = portrait(customer.visit(seed, 0), 180)
  bald = portrait(customer.visit(seed, 60), 180)
  expect columns_of(uncut, :stubble).is_empty() and columns_of(uncut, :hair).size > 400
  expect columns_of(bald, :stubble).size > 150 and columns_of(bald, :hair).is_empty()
}

test "a limb bends when it has slack, and stretches when it hasn't" {
  expect joint(vec3(0, 0, 0), vec3(0, 6, 0), 10, vec3(0, 0, 1)) == vec3(0, 3, 4)
  expect joint(vec3(0, 0, 0), vec3(0, 30, 0), 10, vec3(0, 0, 1)) == vec3(0, 15, 0)
}
