const queue: [Waiting; 4] = [
  Waiting { boat: 0, days_waited: 0, lot: 3 },
  Waiting { boat: 1, days_waited: 0, lot: 0 },
  Waiting { boat: 2, days_waited: 2, lot: 2 },
  Waiting { boat: 3, days_waited: 0, lot: 1 },
]

fn berthed(berths: Size) -> List<Size> { allot(queue, berths).map(waiting => waiting.boat) }

test "the longest wait goes first, and the draw settles ties" {
  expect berthed(1) == [2] and berthed(3) == [2, 1, 3]
}

test "with berths to spare, every boat gets one" {
  expect berthed(9) == [2, 1, 3, 0] and allot([], 2).is_empty()
}
