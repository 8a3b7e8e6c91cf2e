// Turns the answers that `explore` gathered into ranges and a safest plan.

part proofs/explore_report

import ./cost { Cost }
import ./explore_answer { Answer, are_consistent, are_settled, is_best_at, is_possible, was_found }
import ./fraction { Fraction }
import ./plan { Plan }
import ./proofs/few_calls { are_sparse }
import ./ratio
import ./regret { Benchmark, Choice, can_lose, safest_against }

// The plan is best at every rate from `low` to `high`, including both.
pub data Range<T: Owned> { low: Fraction, high: Fraction, plan: Plan<T> }

pub data Report<T: Owned> {
  // In order of rate. Each starts where the one before it ends.
  ranges: List<Range<T>>,
  // Of all the plans in `answers`, the one whose worst regret is smallest.
  safest: Choice<T>,
  // One for each call of the optimizer, in order of rate.
  answers: List<Answer<T>>,
}

pub fn report_on<T: Owned + Copy>(take answers: List<Answer<T>>) -> Report<T> {
  proved require answers.size > 0 and are_consistent(answers) and are_settled(answers)
  claim identical(result.answers, old answers)
  claim covers(result.ranges, result.answers[0].rate, result.answers[result.answers.size - 1].rate)
  claim every range in result.ranges {
    every rate: Fraction {
      if rate.is_between(range.low, range.high) {
        is_best_at(range.plan.cost, rate, result.answers)
      }
    }
  } by {
    plan_is_best_throughout(range, result.answers)
  }

  Report { ranges: ranges_of(answers), safest: safest_of(answers), answers }
}

fn ranges_of<T: Owned + Copy>(answers: [Answer<T>]) -> List<Range<T>> {
  proved require answers.size > 0 and are_consistent(answers) and are_settled(answers)
  claim terminates
  claim result.size > 0 and result[0].low == answers[0].rate
  claim result[result.size - 1].high == answers[answers.size - 1].rate
  claim every i in 1..result.size { result[i - 1].hands_over_to(result[i]) }
  claim every range in result { range.is_right(answers) }
  claim if answers.size == 1 {
    result.size == 1
  } else {
    every range in result { range.has_width() }
  }

  claim if are_sparse(answers) { answers.size <= 2 * result.size + 1 }

  if answers is [only] {
    return [Range { low: only.rate, high: only.rate, plan: only.plan }]
  }

  var ranges = List<Range<T>>()
  for at in 1..answers.size {
    invariant if at > 1 {
      ranges[0].low == answers[0].rate and ranges[ranges.size - 1].high == answers[at - 1].rate
    }

    // The ranges so far are already right, though the last may still grow.
    invariant every i in 1..ranges.size { ranges[i - 1].hands_over_to(ranges[i]) }
    invariant every range in ranges { range.is_right(answers) and range.has_width() }

    // No range takes up more than two gaps, so at the limit the last one already has two.
    invariant if at > 1 {
      is_best_at(ranges[ranges.size - 1].plan.cost, answers[at - 2].rate, answers)
    }

    invariant if are_sparse(answers) and at > 1 and at > 2 * ranges.size {
      at == 2 * ranges.size + 1
        and is_best_at(ranges[ranges.size - 1].plan.cost, answers[at - 3].rate, answers)
    }

    next = range_before(answers, at)
    proof if at > 1 { ranges_join(ranges[ranges.size - 1], next, answers) }
    proof if are_sparse(answers) and at > 1 and at > 2 * ranges.size {
      explore_answer.found_plans_are_possible(answers)
      few_calls.no_plan_spans_three_gaps(ranges[ranges.size - 1].plan.cost, answers, at)
    }

    // The two plans tie where they meet, so the best only changes if the per-unit cost falls.
    if edit ranges.last() is some(last)
        and not next.plan.cost.per_unit.is_less_than(last.plan.cost.per_unit) {
      last.high = next.high
    } else {
      ranges.push(next)
    }
  }

  ranges
}

// Returns the range for the gap that ends at answers[at].
fn range_before<T: Owned + Copy>(answers: [Answer<T>], at: Int) -> Range<T> {
  proved require 0 < at < answers.size and are_consistent(answers) and are_settled(answers)
  claim result.low == answers[at - 1].rate and result.high == answers[at].rate
  claim result.is_right(answers) and result.has_width()

  left = answers[at - 1]
  right = answers[at]

  // The left plan is best across a settled gap, unless it has been overtaken at the right end.
  is_overtaken = right.plan.cost.is_cheaper_than(left.plan.cost, right.rate)
  plan = if is_overtaken { right.plan } else { left.plan }
  proof explore_answer.no_dearer_is_best_too(plan.cost, left.plan.cost, left.rate, answers)
  proof explore_answer.no_dearer_is_best_too(plan.cost, right.plan.cost, right.rate, answers)
  Range { low: left.rate, high: right.rate, plan }
}

// The answers have to be in order of rate, and include both ends of the interval.
fn safest_of<T: Owned + Copy>(answers: [Answer<T>]) -> Choice<T> {
  proved require answers.size > 0
  claim terminates
  claim was_found(result.plan, answers) and result.is_accurate(answers)
  claim every answer in answers { can_lose(answer.plan.cost, result.worst_regret, answers) }

  first = answers[0]
  last = answers[answers.size - 1]
  low = Benchmark { rate: first.rate, cost: first.plan.cost }
  high = Benchmark { rate: last.rate, cost: last.plan.cost }
  plans: List<read Plan<T>> = answers.map(answer => answer.plan)
  safest = safest_against(plans, low, high)
  proof regret.worst_regret_is_at_an_end(safest.plan.cost, safest.worst_regret, answers)
  safest
}

// The claims are written in these terms, which are never compiled.

pub spec fn Range.has_width(self) -> Bool { not @high.is_at_most(@low) }

// The next range starts where this one ends. Their plans tie there, and the next has a smaller
// per-unit cost, so the best plan really does change.
pub spec fn Range.hands_over_to(self, next: Range<T>) -> Bool {
  @high == next.low
    and @plan.cost.ties(next.plan.cost, @high)
    and not @plan.cost.is_no_steeper(next.plan.cost)
}

pub spec fn covers<T: Owned>(ranges: [Range<T>], low: Fraction, high: Fraction) -> Bool {
  ranges.size > 0
    and ranges[0].low == low
    and ranges[ranges.size - 1].high.is_same_as(high)
    and (every i in 1..ranges.size { ranges[i - 1].hands_over_to(ranges[i]) })
    and if low.is_same_as(high) {
      ranges.size == 1
    } else {
      every range in ranges { range.has_width() }
    }
}

pub spec fn Range.is_right(self, answers: [Answer<T>]) -> Bool {
  was_found(@plan, answers)
    and is_best_at(@plan.cost, @low, answers)
    and is_best_at(@plan.cost, @high, answers)
}
