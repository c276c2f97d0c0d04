// Finds the grouping that finishes soonest for operands that stay in the order given.
//
// This is the alphabetic minimax tree problem. It's easy when every time is a whole number of
// delays, or *rounds*. Other times are rounded up to the next round, and a binary search finds
// where to start the rounds so that this costs nothing.

// A grouping, as the work of a stack machine. Before it pushes operand i, the machine joins its
// top two values `joins_before[i]` times. After the last operand it joins whatever is left. So
// ((a + b) + (c + d)) is [0, 0, 1, 0].
pub data Shape { joins_before: List<Size> }

// The time `round * delay + offset`, where the offset is less than one delay.
type SplitTime { round: Int, offset: Int }

// Returns the best grouping of operands that are ready at the given times, in O(n log n) time.
pub fn earliest(times: [Int], delay: Int) -> Shape {
  require not times.is_empty() and delay > 0

  split =
    times.map(time => SplitTime { round: time.floor_div(delay), offset: time.floor_mod(delay) })

  // The best finish is some operand's time plus whole delays, so it has that operand's offset.
  var offsets = split.map(time => time.offset).sorted()
  offsets.dedup()

  // A smaller offset is earlier, unless so many operands miss their rounds that it takes one more.
  fewest_rounds = group_in_rounds(split, delay - 1).last_round
  best =
    offsets.partition_point(offset => group_in_rounds(split, offset).last_round > fewest_rounds)
  group_in_rounds(split, offsets[best]).shape
}

type Grouping { shape: Shape, last_round: Int }

// Returns the best grouping when joins can start only at times with the given offset.
//
// The stack works like a binary counter, with a bit for each round. A value waits there as long as
// it could still be joined with what follows it for free.
fn group_in_rounds(times: [SplitTime], offset: Int) -> Grouping {
  var stack = List<Int>(), joins_before = List<Size>()
  for time in times {
    round = if time.offset > offset { time.round + 1 } else { time.round }
    joins_before.push(join_up_to(edit stack, round))
    stack.push(round)
  }

  _ = join_up_to(edit stack, Int.max_value())
  Grouping { shape: Shape { joins_before }, last_round: stack[0] }
}

// Joins the top two values while the lower of them has nothing to gain from waiting for a value
// that's ready in `next_round`. Returns the number of joins.
fn join_up_to(edit stack: List<Int>, next_round: Int) -> Size {
  var joins: Size = 0
  while stack.size >= 2 {
    (left, right) = (stack[stack.size - 2], stack[stack.size - 1])
    if left > max(right, next_round) { break }
    stack.truncate(stack.size - 2)
    stack.push(max(left, right) + 1)
    joins += 1
  }

  joins
}
