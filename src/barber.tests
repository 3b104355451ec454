import ./frames { dots, dots_of, mean_row }
import ./hair { Seconds }

test "the clippers go up and down from one frame to the next" {
  victim = customer.visit(1, 40)
  heights = List.filled_by(6, number => {
    mean_row(dots_of(draw(victim, number), :red).filter(dot => dot.column > 74))
  })

  for low in [1, 3] {
    expect heights[low] > max(heights[low - 1], heights[low + 1]) + 5
  }
}

test "the shaking keeps its beat where the loop starts again" {
  victim = customer.visit(1, 40)
  heights = [10, 11, 0, 1, 2].map(number => {
    mean_row(dots_of(draw(victim, number), :red).filter(dot => dot.column > 74))
  })

  for low in [1, 3] {
    expect heights[low] > max(heights[low - 1], heights[low + 1]) + 5
  }
}

test "only the heap depends on the customer, and it stays still" (
  seed: Int,
  cut: Seconds,
  number: FrameNumber,
) {
  victim = customer.visit(seed, cut)
  (frame, swept) = (draw(victim, number), draw(customer.visit(0, 0), number))
  for dot in dots(frame) {
    expect dot.ink == :hair or swept.at(dot.column, dot.row)?.ink == dot.ink
  }

  expect dots_of(frame, :hair) == dots_of(draw(victim, 0), :hair)
}

test "the heap on the ground grows with the haircut" (seed: Int) {
  heaps = [0, 10, 30, 60].map(cut => dots_of(draw(customer.visit(seed, cut), 0), :hair).size)
  expect 0 == heaps[0] and heaps[0] < heaps[1] < heaps[2] < heaps[3]
}
