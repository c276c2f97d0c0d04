import random
import ./tests/models/textbook { by_splits }

// Runs the stack machine on times.
fn finish_of(shape: Shape, times: [Int], delay: Int) -> Int {
  var stack = List<Int>()
  for at, time in times {
    for _ in 0..shape.joins_before[at] { join_times(edit stack, delay) }
    stack.push(time)
  }

  while stack.size > 1 { join_times(edit stack, delay) }
  stack[0]
}

fn join_times(edit stack: List<Int>, delay: Int) {
  right = stack.remove(stack.size - 1)
  left = stack.remove(stack.size - 1)
  stack.push(max(left, right) + delay)
}

fn is_best(times: [Int], delay: Int) -> Bool {
  finish_of(earliest(times, delay), times, delay) == by_splits(times, delay)
}

test "operands that arrive together are balanced" {
  expect earliest([5], 3).joins_before == [0]
  expect earliest([0, 0, 0, 0], 1).joins_before == [0, 0, 1, 0]
  expect earliest([0; 8], 1).joins_before == [0, 0, 1, 0, 2, 0, 1, 0]
}

test "the two earliest neighbors aren't always joined first" {
  times = [9, 0, 0, 9]
  expect finish_of(earliest(times, 10), times, 10) == 29
}

test "every short list of small times gets its best grouping" {
  for size in 1..=5 {
    for digits in 0..6.pow(size) {
      times = List.filled_by(size, at => digits / 6.pow(at) % 6 - 2)
      for delay in 1..=3 { expect is_best(times, delay) }
    }
  }
}

test "longer lists get their best grouping" (seed: Int) {
  var rng = random.new(seed)
  delay = 1 + rng.below(20)
  spread = 1 + rng.below(8 * delay)
  expect is_best(List.filled_by(1 + rng.below(40), _ => rng.below(spread) - 50), delay)
}

test "times and delays can be as large as an Int allows" {
  (first, last) = (Int.min_value(), Int.max_value())
  expect is_best([first, last - 2, first], 1)
  expect finish_of(earliest([first; 4], last), [first; 4], last) == last - 1
}
