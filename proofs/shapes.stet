// The lemmas that show why the stack and the binary search find the best grouping.

part of shapes

// The rounds of the operands that haven't been pushed yet.
spec data Rounds { left: List<Int> }

spec fn rounded_up(times: [SplitTime], offset: Int) -> [Int] {
  times.map(time => if time.offset > offset { time.round + 1 } else { time.round })
}

// Each value is later than both of the two above it, so joining those never holds it up.
spec fn is_falling(stack: [Int]) -> Bool {
  every at in 2..stack.size { stack[at - 2] > max(stack[at - 1], stack[at]) }
}

proof fn top_join_is_free(stack: [Int], to_come: [Int]) {
  require stack.size >= 2, is_falling(stack)
  require to_come.size == 0 or stack[stack.size - 2] <= max(stack[stack.size - 1], to_come[0])
  claim is_falling(join_at(stack, stack.size - 2, 1))
  claim soonest(join_at(stack, stack.size - 2, 1) + to_come, 1) == soonest(stack + to_come, 1)
  claim max(stack[stack.size - 2], stack[stack.size - 1]) < soonest(stack + to_come, 1)

  groupings.waits_for_operand(stack + to_come, stack.size - 2, 1)
  groupings.waits_for_operand(stack + to_come, stack.size - 1, 1)
  groupings.joining_is_free(stack + to_come, stack.size - 2, 1)
  groupings.joining_never_helps(stack + to_come, stack.size - 2, 1)
}

proof fn joined_in_rounds(stack: [Int], joins: Int, delay: Int, offset: Int) {
  require delay > 0
  decreases joins
  claim joined(rounds_of(stack, delay, offset), joins, 1)
    == rounds_of(joined(stack, joins, delay), delay, offset)

  if joins > 0 { joined_in_rounds(stack, joins - 1, delay, offset) }
}

proof fn stack_in_rounds(joins_before: [Size], times: [Int], delay: Int, offset: Int) {
  require joins_before.size <= times.size, delay > 0
  decreases joins_before.size
  claim stack_after(joins_before, rounds_of(times, delay, offset), 1)
    == rounds_of(stack_after(joins_before, times, delay), delay, offset)

  if joins_before.last() is some(joins) {
    earlier = joins_before[..joins_before.size - 1]
    stack_in_rounds(earlier, times, delay, offset)
    joined_in_rounds(stack_after(earlier, times, delay), joins, delay, offset)
  }
}

// Rounding every operand up has the same effect as rounding a grouping's finish up.
proof fn finish_in_rounds(joins_before: [Size], times: [Int], delay: Int, offset: Int) {
  require joins_before.size == times.size, times.size > 0, delay > 0
  claim finish_with(joins_before, rounds_of(times, delay, offset), 1)
    == round_of(finish_with(joins_before, times, delay), delay, offset)

  stack = stack_after(joins_before, times, delay)
  stack_in_rounds(joins_before, times, delay, offset)
  joined_in_rounds(stack, stack.size - 1, delay, offset)
}

spec fn is_split(time: Int, split: SplitTime, delay: Int) -> Bool {
  time == split.round * delay + split.offset and 0 <= split.offset < delay
}

proof fn round_of_split(time: Int, round: Int, rest: Int, delay: Int, offset: Int) {
  require time == round * delay + rest, 0 <= rest < delay, 0 <= offset < delay
  claim round_of(time, delay, offset) == if rest > offset { round + 1 } else { round }
}

// Some operand has the offset of the best finish, and just the smaller offsets take a round more.
proof fn search_finds_offset(times: [Int], split: [SplitTime], offsets: [Int], delay: Int) {
  require times.size > 0, delay > 0, split.size == times.size
  require every at, time in times { is_split(time, split[at], delay) }
  require every time in split { offsets.has(time.offset) }

  spec round = soonest(times, delay).floor_div(delay)
  spec best = soonest(times, delay).floor_mod(delay)

  claim offsets.has(best) and soonest(times, delay) == round * delay + best
  claim if soonest(times, delay) <= Int.max_value() { round + min(best, 1) <= Int.max_value() }
  claim every offset in 0..delay {
    rounded_up(split, offset) == rounds_of(times, delay, offset)
      and soonest(rounded_up(split, offset), 1) == if best > offset { round + 1 } else { round }
  } by {
    prove every at, time in times {
      rounded_up(split, offset)[at] == round_of(time, delay, offset)
    } by {
      round_of_split(time, split[at].round, split[at].offset, delay, offset)
    }

    groupings.soonest_in_rounds(times, delay, offset)
    round_of_split(soonest(times, delay), round, best, delay, offset)
  }

  (critical, depth) = groupings.critical_operand(times, delay)
  time = split[critical]
  round_of_split(soonest(times, delay), time.round + depth, time.offset, delay, delay - 1)
  round_of_split(soonest(times, delay), round, best, delay, delay - 1)
  prove time.offset == best
}

pub spec fn are_all_by(times: [Int], deadline: Int) -> Bool {
  every time in times { time <= deadline }
}

// A join is no earlier than its operands.
pub proof fn fewer_joins_are_sooner(
  stack: [Int],
  fewer: Int,
  joins: Int,
  delay: Int,
  deadline: Int,
) {
  require 0 <= fewer <= joins, delay >= 0, are_all_by(joined(stack, joins, delay), deadline)
  decreases joins
  claim are_all_by(joined(stack, fewer, delay), deadline)

  if fewer < joins {
    fewer_joins_are_sooner(stack, fewer, joins - 1, delay, deadline)
  }
}

proof fn size_after_joins(stack: [Int], joins: Int, delay: Int) {
  require 0 <= joins < stack.size
  claim joined(stack, joins, delay).size == stack.size - joins
}

// Nothing on the stack is ever later than the finish, so no join overflows if the last one doesn't.
pub proof fn no_join_is_after_finish(joins_before: [Size], times: [Int], at: Int, delay: Int) {
  require joins_before.size == times.size, 0 <= at <= times.size, times.size > 0, delay >= 0
  decreases times.size - at

  spec stack = stack_after(joins_before[..at], times, delay)
  spec joins = if at < times.size { Int(joins_before[at]) } else { stack.size - 1 }
  spec finish = finish_with(joins_before, times, delay)

  claim are_all_by(joined(stack, joins, delay), finish) and are_all_by(stack, finish)

  if at < times.size {
    no_join_is_after_finish(joins_before, times, at + 1, delay)
  } else {
    size_after_joins(stack, joins, delay)
  }

  fewer_joins_are_sooner(stack, 0, joins, delay, finish)
}
