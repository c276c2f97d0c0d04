// Finds the grouping that finishes soonest for operands that stay in the order given.
//
// This is the alphabetic minimax tree problem. It's easy when every time is a whole number of
// delays, or *rounds*. Other times are rounded up to the next round, and a binary search finds
// where to start the rounds so that this costs nothing.

part proofs/shapes

import ./groupings { join_at, round_of, rounds_of, soonest }

// A grouping, as the work of a stack machine. Before it pushes operand i, the machine joins its
// top two values `joins_before[i]` times. After the last operand it joins whatever is left. So
// ((a + b) + (c + d)) is [0, 0, 1, 0].
pub data Shape { joins_before: List<Size> }

// The time `round * delay + offset`, where the offset is less than one delay.
type SplitTime { round: Int, offset: Int }

// Returns the best grouping of operands that are ready at the given times, in O(n log n) time.
pub fn earliest(times: [Int], delay: Int) -> Shape {
  require not times.is_empty() and delay > 0
  proved require soonest(times, delay) <= Int.max_value()
  claim is_grouping(result.joins_before, times.size)
  claim finish_with(result.joins_before, times, delay) <= soonest(times, delay)

  split =
    times.map(time => SplitTime { round: time.floor_div(delay), offset: time.floor_mod(delay) })

  // The best finish is some operand's time plus whole delays, so it has that operand's offset.
  var offsets = split.map(time => time.offset).sorted()
  offsets.dedup()

  proof search_finds_offset(times, split, offsets, delay)
  spec best_offset = soonest(times, delay).floor_mod(delay)
  prove every offset in offsets { 0 <= offset < delay }
  prove every j in 0..offsets.size {
    every i in 0..j { offsets[i] < offsets[j] }
  }

  // A smaller offset is earlier, unless so many operands miss their rounds that it takes one more.
  fewest_rounds = group_in_rounds(split, delay - 1).last_round
  prove every offset in offsets {
    (group_in_rounds(split, offset).last_round > fewest_rounds) == (offset < best_offset)
  }

  best =
    offsets.partition_point(offset => group_in_rounds(split, offset).last_round > fewest_rounds)
  prove best < offsets.size and offsets[best] == best_offset
  shape = group_in_rounds(split, offsets[best]).shape
  proof finish_in_rounds(shape.joins_before, times, delay, offsets[best])
  shape
}

type Grouping { shape: Shape, last_round: Int }

// Returns the best grouping when joins can start only at times with the given offset.
//
// The stack works like a binary counter, with a bit for each round. A value waits there as long as
// it could still be joined with what follows it for free.
fn group_in_rounds(times: [SplitTime], offset: Int) -> Grouping {
  spec rounds = rounded_up(times, offset)

  proved require times.size > 0 and soonest(rounds, 1) <= Int.max_value()
  claim never panics
  claim terminates
  claim is_grouping(result.shape.joins_before, times.size)
  claim result.last_round == finish_with(result.shape.joins_before, rounds, 1)
  claim result.last_round == soonest(rounds, 1)

  var stack = List<Int>(), joins_before = List<Size>()
  for at, time in times {
    invariant is_grouping(joins_before, at) and stack == stack_after(joins_before, rounds, 1)
    invariant stack.size == at - joins_before.sum() and (at == 0 or stack.size > 0)
    invariant is_falling(stack) and soonest(stack + rounds[at..], 1) == soonest(rounds, 1)

    proof groupings.waits_for_operand(rounds, at, 1)
    round = if time.offset > offset { time.round + 1 } else { time.round }
    joins_before.push(join_up_to(edit stack, round, proof_only(Rounds { left: rounds[at..] })))
    stack.push(round)
  }

  _ = join_up_to(edit stack, Int.max_value(), proof_only(Rounds { left: [] }))
  Grouping { shape: Shape { joins_before }, last_round: stack[0] }
}

// Joins the top two values while the lower of them has nothing to gain from waiting for a value
// that's ready in `next_round`. Returns the number of joins.
fn join_up_to(edit stack: List<Int>, next_round: Int, to_come: ProofOnly<Rounds>) -> Size {
  proved require is_falling(stack) and next_round == (to_come.left.first() else Int.max_value())
  proved require soonest(stack + to_come.left, 1) <= Int.max_value()
  claim never panics
  claim stack == joined(old stack, result, 1) and stack.size == old stack.size - result
  claim result == 0 or stack.size > 0
  claim is_falling(stack + [next_round])
  claim soonest(stack + to_come.left, 1) == soonest(old stack + to_come.left, 1)

  var joins: Size = 0
  while stack.size >= 2 {
    // While the stack is falling, a join leaves the best finish that's still possible as it was.
    invariant is_falling(stack)
    invariant soonest(stack + to_come.left, 1) == soonest(old stack + to_come.left, 1)

    (left, right) = (stack[stack.size - 2], stack[stack.size - 1])
    if left > max(right, next_round) { break }
    proof top_join_is_free(stack, to_come.left)
    stack.truncate(stack.size - 2)
    stack.push(max(left, right) + 1)
    joins += 1
  }

  joins
}

// The claims above are written in terms of these definitions, which run the stack machine on times.

// Whether these joins are for the given number of operands, and each has two values to join.
pub spec fn is_grouping(joins_before: [Size], operands: Int) -> Bool {
  joins_before.size == operands
    and every at in 0..operands { joins_before[..at + 1].sum() <= max(at - 1, 0) }
}

pub spec fn finish_with(joins_before: [Size], times: [Int], delay: Int) -> Int {
  require joins_before.size <= times.size

  stack = stack_after(joins_before, times, delay)
  joined(stack, stack.size - 1, delay).first() else 0
}

// The stack once it has been given as many operands as there are counts of joins.
pub spec fn stack_after(joins_before: [Size], times: [Int], delay: Int) -> [Int] {
  require joins_before.size <= times.size

  joins = joins_before.last() else return []
  at = joins_before.size - 1
  joined(stack_after(joins_before[..at], times, delay), joins, delay) + [times[at]]
}

// A stack once its top two values have been joined the given number of times.
pub spec fn joined(stack: [Int], joins: Int, delay: Int) -> [Int] {
  decreases joins
  claim (result.size == 0) == (stack.size == 0)

  if joins <= 0 { return stack }
  before = joined(stack, joins - 1, delay)
  if before.size < 2 { before } else { join_at(before, before.size - 2, delay) }
}
