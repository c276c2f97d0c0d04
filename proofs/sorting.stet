// Shows that no order of a chain's operands is better than earliest first.
//
// This is Kraft's inequality. A perfect tree that finishes at a deadline has 2^levels places at
// its bottom, and a late operand has to stand higher up, where it covers more of them. Operands
// that meet the deadline in any order cover no more places than there are, and operands that are
// sorted can be packed with no gaps.

part of groupings

spec fn places(levels: Int) -> Int {
  decreases levels
  claim result > 0

  if levels <= 0 { 1 } else { 2 * places(levels - 1) }
}

spec fn covered_by(time: Int, deadline: Int, levels: Int, delay: Int) -> Int {
  decreases levels
  claim 0 < result <= places(levels)

  if levels <= 0 or time > deadline - delay { return places(levels) }
  covered_by(time, deadline - delay, levels - 1, delay)
}

spec fn covered(times: [Int], deadline: Int, levels: Int, delay: Int) -> Int {
  times.sum(time => covered_by(time, deadline, levels, delay))
}

// Whether there are operands, none is too late, and the tree is deep enough for the earliest.
spec fn are_in_reach(times: [Int], deadline: Int, levels: Int) -> Bool {
  times.size > 0 and every time in times { deadline - levels <= time <= deadline }
}

proof fn covered_in_halves(times: [Int], cut: Int, deadline: Int, levels: Int, delay: Int) {
  require 0 <= cut <= times.size, levels > 0, every time in times { time <= deadline - delay }
  claim covered(times, deadline, levels, delay)
    == covered(times[..cut], deadline - delay, levels - 1, delay)
      + covered(times[cut..], deadline - delay, levels - 1, delay)
}

proof fn any_order_fits(times: [Int], deadline: Int, levels: Int, delay: Int) {
  require delay > 0, are_in_reach(times, deadline, levels), soonest(times, delay) <= deadline
  decreases times.size
  claim covered(times, deadline, levels, delay) <= places(levels)

  if times.size > 1 {
    prove every at, time in times { time <= deadline - delay } by {
      waits_for_operand(times, at, delay)
    }

    cut = best_cut(times, delay)
    any_order_fits(times[..cut], deadline - delay, levels - 1, delay)
    any_order_fits(times[cut..], deadline - delay, levels - 1, delay)
    covered_in_halves(times, cut, deadline, levels, delay)
  }
}

// Fills the tree from the right, and returns how many operands are left over.
spec fn left_over(times: [Int], deadline: Int, levels: Int, delay: Int) -> Int {
  require times.size > 0
  decreases levels
  claim 0 <= result < times.size

  if levels <= 0 or times[times.size - 1] > deadline - delay { return times.size - 1 }
  cut = left_over(times, deadline - delay, levels - 1, delay)
  if cut == 0 { 0 } else { left_over(times[..cut], deadline - delay, levels - 1, delay) }
}

proof fn sorted_order_leaves_no_gaps(times: [Int], deadline: Int, levels: Int, delay: Int) {
  require delay > 0, are_in_reach(times, deadline, levels), is_rising(times)
  decreases levels

  spec packed = times[left_over(times, deadline, levels, delay)..]

  claim soonest(packed, delay) <= deadline
  claim packed.size == times.size or covered(packed, deadline, levels, delay) >= places(levels)

  if levels > 0 and times[times.size - 1] <= deadline - delay {
    sorted_order_leaves_no_gaps(times, deadline - delay, levels - 1, delay)
    cut = left_over(times, deadline - delay, levels - 1, delay)
    if cut > 0 {
      sorted_order_leaves_no_gaps(times[..cut], deadline - delay, levels - 1, delay)
      left = times[..cut][left_over(times[..cut], deadline - delay, levels - 1, delay)..]
      prove packed == left + times[cut..]
      prove packed[..left.size] == left and packed[left.size..] == times[cut..]
      soonest_of_both(left, times[cut..], delay)
    }
  }
}

pub proof fn only_one_sorted_order(a: [Int], b: [Int]) {
  require is_rising(a), is_rising(b), is_permutation(a, b)
  claim a == b

  permutation_sorted(a, b, (x, y) => x < y)
}

pub proof fn sorted_order_is_best(sorted: [Int], times: [Int], delay: Int) {
  require times.size > 0, delay >= 0, is_permutation(sorted, times), is_rising(sorted)
  claim soonest(sorted, delay) <= soonest(times, delay)

  deadline = soonest(times, delay)
  prove every at, time in times { time <= deadline } by { waits_for_operand(times, at, delay) }
  if delay == 0 {
    prove sorted[critical_operand(sorted, 0).0] <= deadline
  } else {
    levels = deadline - sorted[0]
    any_order_fits(times, deadline, levels, delay)
    sorted_order_leaves_no_gaps(sorted, deadline, levels, delay)

    // One that was left over would need a place more than there are.
    prove left_over(sorted, deadline, levels, delay) == 0
  }
}
