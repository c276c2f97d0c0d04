// The lemmas about the best grouping. Most of them are by induction on its last operation.

part of groupings

spec fn finish_with_cut(times: [Int], cut: Int, delay: Int) -> Int {
  require 1 <= cut < times.size

  max(soonest(times[..cut], delay), soonest(times[cut..], delay)) + delay
}

// Where the best grouping has its last operation.
spec fn best_cut(times: [Int], delay: Int) -> Int {
  opaque

  require times.size >= 2
  claim 1 <= result < times.size and soonest(times, delay) == finish_with_cut(times, result, delay)

  best_cut_up_to(times, times.size - 1, delay)
}

spec fn best_cut_up_to(times: [Int], cut: Int, delay: Int) -> Int {
  require 1 <= cut < times.size
  decreases cut
  claim 1 <= result <= cut
    and best_of_cuts(times, cut, delay) == finish_with_cut(times, result, delay)

  if cut == 1 or best_of_cuts(times, cut, delay) == finish_with_cut(times, cut, delay) {
    cut
  } else {
    best_cut_up_to(times, cut - 1, delay)
  }
}

proof fn no_cut_is_better(times: [Int], cut: Int, last: Int, delay: Int) {
  require 1 <= cut <= last < times.size
  decreases last
  claim best_of_cuts(times, last, delay) <= finish_with_cut(times, cut, delay)

  if cut < last { no_cut_is_better(times, cut, last - 1, delay) }
}

pub proof fn soonest_of_one(times: [Int], delay: Int) {
  require times.size == 1
  claim soonest(times, delay) == times[0]
}

// Grouping two lists apart and then joining them is one way to group them both.
pub proof fn soonest_of_both(left: [Int], right: [Int], delay: Int) {
  require left.size > 0, right.size > 0
  claim soonest(left + right, delay) <= max(soonest(left, delay), soonest(right, delay)) + delay

  both = left + right
  no_cut_is_better(both, left.size, both.size - 1, delay)
}

pub proof fn waits_for_operand(times: [Int], at: Int, delay: Int) {
  require 0 <= at < times.size, delay >= 0
  decreases times.size
  claim soonest(times, delay) >= times[at] + if times.size == 1 { 0 } else { delay }

  if times.size > 1 {
    cut = best_cut(times, delay)
    if at < cut {
      waits_for_operand(times[..cut], at, delay)
    } else {
      waits_for_operand(times[cut..], at - cut, delay)
    }
  }
}

proof fn first_operand_can_go(times: [Int], delay: Int) {
  require times.size >= 2, delay >= 0
  decreases times.size
  claim soonest(times[1..], delay) <= soonest(times, delay)

  cut = best_cut(times, delay)
  if cut > 1 {
    first_operand_can_go(times[..cut], delay)
    soonest_of_both(times[..cut][1..], times[cut..], delay)
  }
}

// The last operand is joined to something that holds its neighbor, so it may as well be as late.
proof fn last_operand_can_wait(times: [Int], later: Int, delay: Int) {
  require times.size >= 2, delay >= 0, later <= times[times.size - 2]
  decreases times.size
  claim soonest(times[..times.size - 1] + [later], delay) <= soonest(times, delay)

  cut = best_cut(times, delay)
  (left, right) = (times[..cut], times[cut..])
  new_right = right[..right.size - 1] + [later]
  soonest_of_both(left, new_right, delay)
  if right.size == 1 {
    waits_for_operand(left, cut - 1, delay)
  } else {
    last_operand_can_wait(right, later, delay)
  }
}

pub proof fn joining_never_helps(times: [Int], at: Int, delay: Int) {
  require 0 <= at < times.size - 1
  decreases times.size
  claim soonest(times, delay) <= soonest(join_at(times, at, delay), delay)

  joined = join_at(times, at, delay)
  if times.size > 2 {
    cut = best_cut(joined, delay)
    old_cut = if at < cut { cut + 1 } else { cut }
    (left, right) = (times[..old_cut], times[old_cut..])
    soonest_of_both(left, right, delay)
    if at < cut {
      joining_never_helps(left, at, delay)
    } else {
      joining_never_helps(right, at - cut, delay)
    }
  }
}

// Two neighbors may be joined first if the operand before them is no earlier than their result,
// and the first of them is no later than the second or than the operand after them.
pub proof fn joining_is_free(times: [Int], at: Int, delay: Int) {
  require 0 <= at < times.size - 1, delay >= 0
  require at == 0 or times[at - 1] >= max(times[at], times[at + 1]) + delay
  require at + 2 == times.size or times[at] <= max(times[at + 1], times[at + 2])
  decreases times.size
  claim soonest(join_at(times, at, delay), delay) <= soonest(times, delay)

  cut = best_cut(times, delay)
  (left, right) = (times[..cut], times[cut..])
  if at + 1 < cut {
    joining_is_free(left, at, delay)
    soonest_of_both(join_at(left, at, delay), right, delay)
  } else if at >= cut {
    joining_is_free(right, at - cut, delay)
    soonest_of_both(left, join_at(right, at - cut, delay), delay)
  } else {
    // The best grouping parts the two, so their result takes the place of the first.
    new_left = left[..at] + [max(times[at], times[at + 1]) + delay]
    waits_for_operand(right, 0, delay)
    if at > 0 { last_operand_can_wait(left, new_left[at], delay) }

    if right.size > 1 {
      waits_for_operand(right, 1, delay)
      first_operand_can_go(right, delay)
      soonest_of_both(new_left, right[1..], delay)
    }
  }
}

// The first round that's at or after a time, if round n is at `n * delay + offset`.
pub spec fn round_of(time: Int, delay: Int, offset: Int) -> Int {
  opaque

  require delay > 0
  claim (result - 1) * delay + offset < time <= result * delay + offset

  (time - offset + delay - 1).floor_div(delay)
}

pub proof fn round_of_join(left: Int, right: Int, delay: Int, offset: Int) {
  require delay > 0
  claim round_of(max(left, right) + delay, delay, offset)
    == max(round_of(left, delay, offset), round_of(right, delay, offset)) + 1
}

pub spec fn rounds_of(times: [Int], delay: Int, offset: Int) -> [Int] {
  require delay > 0

  times.map(time => round_of(time, delay, offset))
}

// Rounding every operand up has the same effect as rounding the best finish up.
pub proof fn soonest_in_rounds(times: [Int], delay: Int, offset: Int) {
  require times.size > 0, delay > 0
  decreases (times.size, 1)
  claim soonest(rounds_of(times, delay, offset), 1)
    == round_of(soonest(times, delay), delay, offset)

  rounds = rounds_of(times, delay, offset)
  if times.size == 1 {
    soonest_of_one(times, delay)
  } else {
    (cut, round_cut) = (best_cut(times, delay), best_cut(rounds, 1))
    cut_in_rounds(times, cut, delay, offset)
    cut_in_rounds(times, round_cut, delay, offset)
    no_cut_is_better(rounds, cut, times.size - 1, 1)
    no_cut_is_better(times, round_cut, times.size - 1, delay)
  }
}

proof fn cut_in_rounds(times: [Int], cut: Int, delay: Int, offset: Int) {
  require 1 <= cut < times.size, delay > 0
  decreases (times.size, 0)
  claim finish_with_cut(rounds_of(times, delay, offset), cut, 1)
    == round_of(finish_with_cut(times, cut, delay), delay, offset)

  // The induction covers both sides of the cut.
  soonest_in_rounds(times[..cut], delay, offset)
  soonest_in_rounds(times[cut..], delay, offset)
  round_of_join(soonest(times[..cut], delay), soonest(times[cut..], delay), delay, offset)
}

// An operand whose time is a whole number of delays before the best finish, and that number.
pub spec fn critical_operand(times: [Int], delay: Int) -> (Int, Int) {
  opaque

  require times.size > 0
  decreases times.size
  claim 0 <= result.0 < times.size and soonest(times, delay) == times[result.0] + result.1 * delay

  if times.size == 1 { return (0, 0) }
  cut = best_cut(times, delay)
  if soonest(times[..cut], delay) >= soonest(times[cut..], delay) {
    (at, depth) = critical_operand(times[..cut], delay)
    (at, depth + 1)
  } else {
    (at, depth) = critical_operand(times[cut..], delay)
    (cut + at, depth + 1)
  }
}
