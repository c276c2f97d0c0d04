// Says how soon any grouping of a chain's operands could finish, by trying them all. All of this
// is for claims, and none of it runs.

part proofs/groupings, proofs/sorting

// The finish of the best grouping of operands that are ready at the given times and stay in order.
pub spec fn soonest(times: [Int], delay: Int) -> Int {
  opaque

  decreases (times.size, times.size)

  if times.size <= 1 { times.first() else 0 } else { best_of_cuts(times, times.size - 1, delay) }
}

// The last operation joins the operands before some cut with those after it. This is the best
// finish of the cuts from 1 to `cut`.
spec fn best_of_cuts(times: [Int], cut: Int, delay: Int) -> Int {
  require 1 <= cut < times.size
  decreases (times.size, cut)

  finish = max(soonest(times[..cut], delay), soonest(times[cut..], delay)) + delay
  if cut == 1 { finish } else { min(finish, best_of_cuts(times, cut - 1, delay)) }
}

pub spec fn earliest_first(times: [Int]) -> [Int] {
  opaque

  claim is_rising(result) and is_permutation(result, times)

  last = times.last() else return []
  sorted = earliest_first(times[..times.size - 1])
  at = sorted.find_where(time => time > last) else sorted.size
  sorted[..at] + [last] + sorted[at..]
}

pub spec fn is_rising(times: [Int]) -> Bool {
  every later in 0..times.size {
    every earlier in 0..later { times[earlier] <= times[later] }
  }
}

// The times of a chain's operands once those at `at` and `at + 1` have been joined.
pub spec fn join_at(times: [Int], at: Int, delay: Int) -> [Int] {
  require 0 <= at < times.size - 1

  times[..at] + [max(times[at], times[at + 1]) + delay] + times[at + 2..]
}
