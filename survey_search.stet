// Asks an optimizer that gives floors about the ends of an interval, and then about the open rates.
import ./cost { Cost }
import ./doubt { is_next, is_open }
import ./fraction { Fraction }
import ./knowledge { Knowledge }
import ./multiple { fits_settings }
import ./questions { Questions, only_new_corners_open }
import ./settings { Settings, is_valid_step }
import ./survey_answer {
  BrokenFloor, Estimate, Finding, are_in_order, is_among, is_answered, is_bounded, is_possible,
  have_different_rates,
}

pub data Outcome<T: Owned> { knowledge: Knowledge<T>, is_cut_short: Bool }

// Returns the different ends of the interval that have no answer, low one first.
pub fn unanswered_ends<T: Owned>(
  low: Fraction,
  high: Fraction,
  earlier: [Finding<T>],
) -> List<Fraction> {
  proved require low.is_at_most(high)
  claim result.size == calls_needed(low, high, earlier)
  claim every end in result {
    (end == low or end == high) and not is_answered(end, earlier)
  }

  claim result.size < 2 or result[0] != result[1]
  claim is_answered(low, earlier) or (result.size > 0 and result[0] == low)
  claim is_answered(high, earlier) or result.has(high)

  proof fraction.equality_is_by_value(low, high)
  var ends: List<Fraction> = if low.is_less_than(high) { [low, high] } else { [low] }
  ends.retain(end => not earlier.any(answer => answer.rate == end))
  ends
}

pub fn gather_findings<T: Owned + Copy, E>(
  settings: Settings,
  optimizer: fn(Fraction) -> Estimate<T> fails E,
  max_calls: Int,
  earlier: [Finding<T>],
) -> Outcome<T> fails BrokenFloor | E {
  spec low = settings.low
  spec high = settings.high

  proved require low.is_at_most(high) and have_different_rates(earlier)
  proved require calls_needed(low, high, earlier) <= max_calls and is_valid_step(settings.step)
  claim if succeeds { is_bounded(low, high, result.knowledge.answers) }
  claim if succeeds { are_all_answers(result.knowledge.answers, earlier) } except [optimizer]
  claim if succeeds {
    result.is_cut_short == any rate: Fraction { is_open(rate, settings, result.knowledge.answers) }
  }

  claim if succeeds and result.is_cut_short { ask.calls.size == max_calls } except [optimizer]

  claim before ask<T>(rate, _) { is_new_question(rate, earlier) } except [optimizer]
  claim before ask<T>(rate, _) { rate.is_between(low, high) } except [optimizer]
  claim before ask<T>(rate, _) {
    rate == low or rate == high or fits_settings(rate, settings)
  } except [optimizer]

  claim before ask<T>(rate, _) { follows_the_rule(rate, settings, earlier) } except [optimizer]

  claim before ask<T>(_, _) { ask.calls.size < max_calls } except [optimizer]

  claim before ask<T>(_, _) { all_floors_hold(earlier) } except [optimizer]
  claim (fails BrokenFloor(_)) == not all_floors_hold(earlier) except [optimizer]
  claim if fails BrokenFloor(error) { has_evidence(error, earlier) } except [optimizer]

  var knowledge = Knowledge<T>.new()
  for at, answer in earlier {
    invariant knowledge.answers.size == at
    invariant every i in 0..at { is_among(earlier[i], knowledge.answers) }
    invariant every kept in knowledge.answers {
      any i in 0..at { identical(earlier[i], kept) }
    }

    _ = knowledge.add(answer)
  }

  ends = unanswered_ends(settings.low, settings.high, earlier)
  for at, end in ends {
    invariant are_all_answers(knowledge.answers, earlier)
      and ask never failed
      and ask.calls.size == at
    invariant every i in 0..ends.size { is_answered(ends[i], knowledge.answers) == (i < at) }

    _ = knowledge.add(ask(end, optimizer))
  }

  var questions = Questions(knowledge, settings)
  for calls in ends.size..max_calls {
    invariant are_all_answers(knowledge.answers, earlier)
      and ask never failed
      and ask.calls.size == calls
    invariant is_bounded(low, high, knowledge.answers) and questions.settings == settings
    invariant questions.misses_only([], knowledge.answers)

    rate = questions.next(knowledge) else return Outcome { knowledge, is_cut_short: false }
    spec before = knowledge
    corners = knowledge.add(ask(rate, optimizer))
    proof only_new_corners_open(questions, before, knowledge, corners)
    questions.add(corners, knowledge)
  }

  is_cut_short = questions.next(knowledge) is not none
  Outcome { knowledge, is_cut_short }
}

// Claims can't name the calls of a closure, so every call of the optimizer has to go through this.
pub fn ask<T: Owned, E>(
  rate: Fraction,
  optimizer: fn(Fraction) -> Estimate<T> fails E,
) -> Finding<T> fails E {
  Estimate { plan, floor } = optimizer(rate)
  Finding { rate, plan, floor }
}

// The claims are written in these terms, which are never compiled.

pub spec fn calls_needed<T: Owned>(low: Fraction, high: Fraction, earlier: [Finding<T>]) -> Int {
  Int(not is_answered(low, earlier)) + Int(high != low and not is_answered(high, earlier))
}

// Every question so far was answered, and no answer is for this rate.
pub spec fn is_new_question<T: Owned>(rate: Fraction, earlier: [Finding<T>]) -> Bool {
  ask never failed
    and not is_answered(rate, earlier)
    and every ask<T>(asked, _) returned _ { asked != rate }
}

// The rate is the next to ask about, given all the answers so far.
pub spec fn follows_the_rule<T: Owned>(
  rate: Fraction,
  settings: Settings,
  earlier: [Finding<T>],
) -> Bool {
  any answers: List<Finding<T>> {
    are_all_answers(answers, earlier) and are_in_order(answers) and is_next(rate, settings, answers)
  }
}

// It's one of the earlier answers, or the optimizer has just given it.
pub spec fn was_given<T: Owned>(answer: Finding<T>, earlier: [Finding<T>]) -> Bool {
  is_among(answer, earlier) or any ask<T>(_, _) returned given { identical(answer, given) }
}

// These are exactly the earlier answers and the ones that the optimizer has given.
pub spec fn are_all_answers<T: Owned>(answers: [Finding<T>], earlier: [Finding<T>]) -> Bool {
  answers.size == earlier.size + ask.calls.size
    and (every answer in earlier { is_among(answer, answers) })
    and (every ask<T>(rate, _) returned given { given.rate == rate and is_among(given, answers) })
    and every answer in answers { was_given(answer, earlier) }
}

// No answer so far has a plan that breaks any answer's floor.
pub spec fn all_floors_hold<T: Owned>(earlier: [Finding<T>]) -> Bool {
  (every answer in earlier { breaks_no_floor(answer.plan.cost, earlier) })
    and every ask<T>(_, _) returned given { breaks_no_floor(given.plan.cost, earlier) }
}

spec fn breaks_no_floor<T: Owned>(cost: Cost, earlier: [Finding<T>]) -> Bool {
  is_possible(cost, earlier) and every ask<T>(_, _) returned given { given.allows(cost) }
}

// The floor and the plan are both from answers, and the plan does break the floor.
pub spec fn has_evidence<T: Owned>(error: BrokenFloor, earlier: [Finding<T>]) -> Bool {
  any promise: Finding<T> {
    was_given(promise, earlier) and any breaker: Finding<T> {
      was_given(breaker, earlier) and error.blames(promise, breaker)
    }
  }
}
