// Chooses the rates for `explore` to ask about, by the method of Eisner and Severance (1976).
//
// The answers are kept in order of rate. The gap between two neighbors is *settled* if one of their
// plans is best at both of its ends, since costs are straight lines and it's then best all the way
// across. Otherwise the two plans tie strictly inside the gap, and that's the next rate to ask
// about.
import ./cost { Cost, flatter_stays_ahead }
import ./explore_answer { Answer, OptimizerError, are_consistent, are_settled }
import ./fraction { Fraction }
import ./plan { Plan }
import ./proofs/ending { repeats_settle_gaps }
import ./proofs/few_calls { are_sparse }

// Returns every answer, in order of rate, once all the gaps are settled.
pub fn gather_answers<T: Owned, E>(
  low: Fraction,
  high: Fraction,
  optimizer: fn(Fraction) -> Plan<T> fails E,
) -> List<Answer<T>> fails OptimizerError | E {
  proved require low.is_at_most(high)
  claim if succeeds { (result.size == 1) == high.is_at_most(low) }
  claim if succeeds {
    result.size > 0 and are_consistent(result) and are_settled(result) and are_sparse(result)
  }

  claim if succeeds {
    result[0].rate == low
      and result[result.size - 1].rate == if high.is_at_most(low) { low } else { high }
  }

  // No rate is asked about twice, and none is outside the interval.
  claim before ask<T>(rate, _) { is_new_question<T>(rate) } except [optimizer]
  claim before ask<T>(rate, _) { rate.is_between(low, high) } except [optimizer]

  // If the optimizer only returns k different costs, it's asked at most 2k + 1 times.
  claim before ask<T>(_, _) { has_calls_left<T>() } except [optimizer]

  // Nothing is asked after a contradiction, and every contradiction is reported.
  claim before ask<T>(_, _) { all_answers_agree<T>() } except [optimizer]
  claim (fails OptimizerError(_)) == not all_answers_agree<T>() except [optimizer]

  claim if succeeds { are_all_answers(result) } except [optimizer]
  claim if fails OptimizerError(error) { has_evidence<T>(error) } except [optimizer]

  var answers = List<Answer<T>>()
  answers.push(ask(low, optimizer))
  if not low.is_less_than(high) { return answers }

  answers.push(ask(high, optimizer))
  answers[1].check_against(answers[0])
  answers[0].check_against(answers[1])
  proof ending.ends_keep_pace(answers)

  // The gaps before answers[at] are settled.
  var at = 0
  spec var passes = 0
  while at + 1 < answers.size {
    invariant 0 <= at < answers.size
      and answers[0].rate == low
      and answers[answers.size - 1].rate == high
    invariant are_consistent(answers) and are_sparse(answers) and repeats_settle_gaps(answers)
    invariant are_all_answers(answers) and ask never failed
    invariant all_answers_agree<T>()
    invariant are_settled(answers[..=at])

    // The search can't stall, since each pass either adds an answer or moves past a gap. There's no
    // `decreases`, because an optimizer that always has a new plan keeps it going.
    invariant passes == answers.size - 2 + at

    spec passes += 1

    if next_question(answers[at], answers[at + 1]) is some(rate) {
      proof explore_answer.rate_is_new(answers, at, rate)
      prove every kept in answers { not kept.rate.is_same_as(rate) }
      proof ending.open_gap_limits_answers(answers, at)
      middle = ask(rate, optimizer)
      check_between(answers[at], middle, answers[at + 1])
      proof explore_answer.insertion_is_consistent(answers, at, middle)
      prove every kept in answers {
        kept.holds_against(middle.plan.cost) and middle.holds_against(kept.plan.cost)
      }

      prove middle.holds_against(middle.plan.cost)
      prove every ask<T>(_, _) returned given {
        given.holds_against(middle.plan.cost) and middle.holds_against(given.plan.cost)
      }

      proof few_calls.insertion_is_sparse(answers, at, middle)
      proof ending.insertion_keeps_pace(answers, at, middle)
      answers.insert(at + 1, middle)
    } else {
      at += 1
    }
  }

  answers
}

// Claims can't name the calls of a closure, so every call of the optimizer has to go through this.
pub fn ask<T: Owned, E>(rate: Fraction, optimizer: fn(Fraction) -> Plan<T> fails E) -> Answer<T>
    fails E {
  Answer { rate, plan: optimizer(rate) }
}

// Returns the rate to ask about between two neighbors, or none if their gap is settled.
fn next_question<T: Owned>(left: Answer<T>, right: Answer<T>) -> Fraction? {
  proved require left.precedes(right)
  claim terminates
  claim (result is none) == left.is_settled_up_to(right)
  claim if result is some(rate) {
    not rate.is_at_most(left.rate)
      and not right.rate.is_at_most(rate)
      and left.plan.cost.ties(right.plan.cost, rate)
  }

  proof flatter_stays_ahead(left.plan.cost, right.plan.cost, left.rate, right.rate)
  tie = try left.plan.cost.tie_with(right.plan.cost)
  proof cost.tie_divides_rates(left.plan.cost, right.plan.cost, tie, left.rate)
  proof cost.tie_divides_rates(left.plan.cost, right.plan.cost, tie, right.rate)
  if left.rate.is_less_than(tie) and tie.is_less_than(right.rate) { tie } else { none }
}

// An answer that agrees with both of its neighbors agrees with all the others too.
fn check_between<T: Owned>(left: Answer<T>, middle: Answer<T>, right: Answer<T>)
    fails OptimizerError {
  claim terminates

  middle.check_against(left)
  middle.check_against(right)
  left.check_against(middle)
  right.check_against(middle)
}

// Every question so far was answered, and was about another rate.
pub spec fn is_new_question<T: Owned>(rate: Fraction) -> Bool {
  ask never failed and every ask<T>(earlier, _) returned _ { not earlier.is_same_as(rate) }
}

// No answer so far is worse, at its own rate, than the plan in any other.
pub spec fn all_answers_agree<T: Owned>() -> Bool {
  every ask<T>(_, _) returned given {
    every ask<T>(_, _) returned other { given.holds_against(other.plan.cost) }
  }
}

// So far there have been at most two calls for each different cost that was returned.
pub spec fn has_calls_left<T: Owned>() -> Bool {
  every menu: List<Cost> {
    ask.calls.size <= 2 * menu.size
      or any ask<T>(_, _) returned given { not menu.has(given.plan.cost) }
  }
}

// These are exactly the answers that the optimizer has given.
pub spec fn are_all_answers<T: Owned>(answers: [Answer<T>]) -> Bool {
  answers.size == ask.calls.size
    and (every ask<T>(rate, _) returned given {
      given.rate == rate and any kept in answers { identical(kept, given) }
    })
    and every kept in answers {
      any ask<T>(_, _) returned given { identical(kept, given) }
    }
}

// The optimizer did give both answers, and the one that's blamed is the worse at its own rate.
pub spec fn has_evidence<T: Owned>(error: OptimizerError) -> Bool {
  not error.answered.is_at_most(error.better, error.rate)
    and (any ask<T>(_, _) returned given {
      given.rate == error.rate and given.plan.cost == error.answered
    })
    and any ask<T>(_, _) returned given {
      given.rate == error.better_found_at and given.plan.cost == error.better
    }
}
