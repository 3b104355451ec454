import ./frames { dots_of }
import ./pose as poses

fn portrait(victim: Victim, facing_degrees: F32) -> Canvas {
  var frame = Canvas(facing_degrees)
  draw_victim(edit frame, victim, poses.standing(victim.customer.looks.physique, space.origin))
  frame
}

test "the clippers turn hair into stubble" (seed: Int) {
  uncut = portrait(customer.visit(seed, 0), 180)
  bald = portrait(customer.visit(seed, 60), 180)
  expect dots_of(uncut, :stubble).is_empty() and dots_of(uncut, :hair).size > 400
  expect dots_of(bald, :stubble).size > 150 and dots_of(bald, :hair).is_empty()
}

test "a limb bends when it has slack, and stretches when it hasn't" {
  expect joint(vec3(0, 0, 0), vec3(0, 6, 0), 10, vec3(0, 0, 1)) == vec3(0, 3, 4)
  expect joint(vec3(0, 0, 0), vec3(0, 30, 0), 10, vec3(0, 0, 1)) == vec3(0, 15, 0)
}
