// Finds the exact rates at which the best plan changes.
//
// Each plan costs a fixed amount, and so much for each unit of a rate that isn't known yet, such as
// the price of fuel. Given an optimizer that finds the cheapest plan for any one rate, `explore`
// finds the cheapest plan for every rate in an interval, with about two calls for each such plan.
// `survey` is for an optimizer that's slow or only nearly right. It can stop early, and says how
// much it may have missed.

pub module

must only panic explicitly

import ./cost
import ./doubt { is_open }
import ./explore_answer { are_consistent, is_best_at, was_found }
import ./explore_report
import ./explore_search {
  all_answers_agree, are_all_answers, gather_answers, has_calls_left, has_evidence, is_new_question,
}
import ./fraction
import ./multiple { fits_step, is_kept_short }
import ./plan
import ./proofs/nothing_hidden
import ./ratio
import ./refusal
import ./regret { can_lose }
import ./settings { Settings, is_valid_step }
import ./survey_answer { have_different_rates }
import ./survey_report { is_greatest_doubt, is_safest }
import ./survey_search { all_floors_hold, calls_needed, gather_findings, unanswered_ends }

pub type Fraction = fraction.Fraction
pub type Cost = cost.Cost
pub type Plan<T: Owned> = plan.Plan<T>
pub type Answer<T: Owned> = explore_answer.Answer<T>
pub type Range<T: Owned> = explore_report.Range<T>
pub type Report<T: Owned> = explore_report.Report<T>
pub type Choice<T: Owned> = regret.Choice<T>
pub type OptimizerError = explore_answer.OptimizerError
pub type Estimate<T: Owned> = survey_answer.Estimate<T>
pub type Finding<T: Owned> = survey_answer.Finding<T>
pub type BrokenFloor = survey_answer.BrokenFloor
pub type SurveyRange<T: Owned> = survey_report.SurveyRange<T>
pub type SurveyReport<T: Owned> = survey_report.SurveyReport<T>
pub type BackwardInterval = refusal.BackwardInterval
pub type NegativeTolerance = refusal.NegativeTolerance
pub type DuplicateAnswer = refusal.DuplicateAnswer
pub type TooFewCalls = refusal.TooFewCalls
pub type NonPositiveStep = refusal.NonPositiveStep

// Only claims use this. It's the value that a Fraction stands for.
pub type Ratio = ratio.Ratio

// Finds the best plans for all the rates from `low` to `high`, including both.
//
// The optimizer has to return a plan that's cheapest at the rate that it's given. If it fails, the
// search stops, and fails in the same way. The search only ends by itself if finitely many costs
// are best somewhere in the interval.
pub fn explore<T: Owned + Copy, E>(
  low: Fraction,
  high: Fraction,
  optimizer: fn(Fraction) -> Plan<T> fails E,
) -> Report<T> fails BackwardInterval | OptimizerError | E {
  // The ranges cover the interval, and neighboring plans cost the same where they meet.
  claim if succeeds { explore_report.covers(result.ranges, low, high) }

  // Each range has a plan that the optimizer returned, and that's best all the way across it.
  claim if succeeds {
    every range in result.ranges {
      was_found(range.plan, result.answers) and every rate: Fraction {
        if rate.is_between(range.low, range.high) {
          is_best_at(range.plan.cost, rate, result.answers)
        }
      }
    }
  }

  // The safest plan's worst regret is stated exactly, and no plan that was found has a smaller one.
  claim if succeeds {
    was_found(result.safest.plan, result.answers)
      and result.safest.is_accurate(result.answers)
      and every found in result.answers {
        can_lose(found.plan.cost, result.safest.worst_regret, result.answers)
      }
  }

  // The answers run from one end of the interval to the other, and none is worse than another's
  // plan.
  claim if succeeds {
    result.answers.size > 0
      and result.answers[0].rate == low
      and result.answers[result.answers.size - 1].rate.is_same_as(high)
      and are_consistent(result.answers)
  }

  // They're just what the optimizer returned, with nothing added or left out.
  claim if succeeds { are_all_answers(result.answers) } except [optimizer]

  // No rate is asked about twice, and none is outside the interval, however the search ends.
  claim before explore_search.ask<T>(rate, _) { is_new_question<T>(rate) } except [optimizer]
  claim before explore_search.ask<T>(rate, _) { rate.is_between(low, high) } except [optimizer]

  // Finding n ranges takes at most 2n + 1 calls.
  claim if succeeds { result.answers.size <= 2 * result.ranges.size + 1 }

  // If the optimizer only returns k different costs, it's asked at most 2k + 1 times.
  claim before explore_search.ask<T>(_, _) { has_calls_left<T>() } except [optimizer]

  // Nothing is asked after a contradiction, and every contradiction is reported.
  claim before explore_search.ask<T>(_, _) { all_answers_agree<T>() } except [optimizer]
  claim (fails OptimizerError(_)) == not all_answers_agree<T>() except [optimizer]

  // It only refuses an interval that's backward, and only blames an optimizer that's wrong.
  claim (fails BackwardInterval(_)) == not low.is_at_most(high)
  claim if fails OptimizerError(error) { has_evidence<T>(error) } except [optimizer]

  refusal.check_interval(low, high)

  explore_report.report_on(gather_answers(low, high, optimizer))
}

// Finds good plans for all the rates from `low` to `high`, and says how much better ones could
// save.
//
// The optimizer may return any plan, along with a floor. The search asks where the doubt is
// greatest until none that it can ask about is above `tolerance`, or it has made `max_calls` calls.
// `earlier` may be another report's answers, or your own in any order. They use up no calls. If the
// optimizer fails, the search stops, and fails in the same way.
//
// With a `step`, it asks about the nearest whole multiple of that in place of any rate but the two
// ends. If that multiple already has an answer or is outside the interval, it tries the next one on
// the rate's other side, and passes over the rate only if neither can be asked.
//
// With no step and a tolerance above zero, a rate whose denominator is above 10^18 is treated as if
// the step were 1/10^18, times the interval's width if that's less than 1. With no step and no
// tolerance, every rate is exact, and the search may be slow.
pub fn survey<T: Owned + Copy, E>(
  low: Fraction,
  high: Fraction,
  optimizer: fn(Fraction) -> Estimate<T> fails E,
  tolerance: Fraction,
  max_calls: Int,
  earlier: [Finding<T>] = [],
  step: Fraction? = none,
) -> SurveyReport<T>
    fails BackwardInterval | NegativeTolerance | DuplicateAnswer | TooFewCalls | NonPositiveStep | BrokenFloor | E {
  spec given = Settings { low, high, tolerance, step }
  spec is_forward = low.is_at_most(high)
  spec is_tolerable = tolerance.numerator.value() >= 0
  spec has_enough_calls = calls_needed(low, high, earlier) <= max_calls
  spec is_valid_but_for_step =
    is_forward and is_tolerable and have_different_rates(earlier) and has_enough_calls
  spec is_valid = is_valid_but_for_step and is_valid_step(step)

  // The ranges cover the interval, and neighboring plans cost the same where they meet.
  claim if succeeds { survey_report.covers(result.ranges, low, high) }

  // Each range has the cheapest plan that was found, and just the most that a possible plan could
  // save against it.
  claim if succeeds {
    every range in result.ranges { range.is_accurate(result.answers) }
  }

  claim if succeeds { is_greatest_doubt(result.doubt, result.ranges) }

  // The safest plan's worst regret is stated exactly, and no plan that was found has a smaller one.
  claim if succeeds { is_safest(result.safest, low, high, result.answers) }

  // The answers are the earlier ones and the optimizer's, with nothing added or left out.
  claim if succeeds {
    survey_answer.are_in_order(result.answers)
      and survey_answer.is_bounded(low, high, result.answers)
  }

  claim if succeeds { survey_search.are_all_answers(result.answers, earlier) } except [optimizer]

  // No rate is asked about twice, outside the interval or beyond the limit, however the search
  // ends.
  claim before survey_search.ask<T>(rate, _) {
    survey_search.is_new_question(rate, earlier)
  } except [optimizer]

  claim before survey_search.ask<T>(rate, _) { rate.is_between(low, high) } except [optimizer]
  claim before survey_search.ask<T>(_, _) { survey_search.ask.calls.size < max_calls } except [
    optimizer,
  ]

  // With a step, every rate but the two ends is a whole multiple of it.
  claim before survey_search.ask<T>(rate, _) {
    rate == low or rate == high or fits_step(rate, step)
  } except [optimizer]

  // With a tolerance and no step, no answer can make the rates grow without limit.
  claim before survey_search.ask<T>(rate, _) {
    if step is none and tolerance.numerator.value() > 0 {
      rate == low or rate == high or is_kept_short(rate, low, high)
    }
  } except [optimizer]

  // It asks about the ends, and then always about the open rate with the most doubt, or the
  // multiple that stands in for it. It's cut short exactly if one is left, and then it has used all
  // its calls.
  claim before survey_search.ask<T>(rate, _) {
    survey_search.follows_the_rule(rate, given, earlier)
  } except [optimizer]

  claim if succeeds {
    result.is_cut_short == any rate: Fraction { is_open(rate, given, result.answers) }
  }

  claim if succeeds and result.is_cut_short { result.answers.size == earlier.size + max_calls }

  // A step hides no plan. With exact floors, a search that isn't cut short has missed none that
  // saves more than the tolerance at any multiple in the interval.
  claim if succeeds and not result.is_cut_short and step is not none {
    if survey_answer.are_exact(result.answers) {
      every range in result.ranges { range.misses_nothing(given, result.answers) }
    }
  }

  // Nothing is asked after a floor is broken, and that's exactly when the optimizer is blamed.
  claim before survey_search.ask<T>(_, _) { is_valid and all_floors_hold(earlier) } except [
    optimizer,
  ]
  claim (fails BrokenFloor(_)) == (is_valid and not all_floors_hold(earlier)) except [optimizer]
  claim if fails BrokenFloor(error) { survey_search.has_evidence(error, earlier) } except [
    optimizer,
  ]

  // It refuses for the first of these reasons, and for no other.
  claim (fails BackwardInterval(_)) == not is_forward
  claim (fails NegativeTolerance(_)) == (is_forward and not is_tolerable)
  claim (fails DuplicateAnswer(_))
    == (is_forward and is_tolerable and not have_different_rates(earlier))
  claim (fails TooFewCalls(_))
    == (is_forward and is_tolerable and have_different_rates(earlier) and not has_enough_calls)
  claim (fails NonPositiveStep(_)) == (is_valid_but_for_step and not is_valid_step(step))
  claim if fails NonPositiveStep(error) { step == error.step }

  settings = Settings { low, high, tolerance, step }
  refusal.check_interval(low, high)
  refusal.check_tolerance(tolerance)
  refusal.check_rates_differ(earlier)
  refusal.check_limit(max_calls, needed: unanswered_ends(low, high, earlier).size)
  refusal.check_step(step)

  outcome = gather_findings(settings, optimizer, max_calls, earlier)
  report = survey_report.report_on(outcome.knowledge, low, high, outcome.is_cut_short)
  proof if not report.is_cut_short
      and step is some(size)
      and survey_answer.are_exact(report.answers) {
    nothing_hidden.step_hides_no_plan(report.ranges, settings, size, report.answers)
  }

  report
}
