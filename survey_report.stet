// Turns answers with floors into ranges and a safest plan, each with how much it may have missed.

part proofs/survey_report

import ./cost { Cost }
import ./doubt { is_cheapest_found, is_cheapest_possible, is_doubt, loses_at_most, may_lose }
import ./envelope { spans }
import ./fraction { Fraction }
import ./knowledge { Knowledge, piece_is_cheapest, surround }
import ./multiple { is_multiple }
import ./plan { Plan }
import ./ratio
import ./regret { Benchmark, Choice, falls_behind, safest_against }
import ./settings { Settings }
import ./survey_answer { Finding, is_answered, is_bounded, was_found }

// Of the plans that were found, this one is cheapest at every rate from `low` to `high`, including
// both. A plan that wasn't found could save up to `doubt` against it.
pub data SurveyRange<T: Owned> { low: Fraction, high: Fraction, plan: Plan<T>, doubt: Fraction }

pub data SurveyReport<T: Owned> {
  // In order of rate. Each starts where the one before it ends.
  ranges: List<SurveyRange<T>>,
  // The greatest doubt of any range. Weak floors or a step can leave it above the tolerance.
  doubt: Fraction,
  // The limit on calls was reached while a rate was still open.
  is_cut_short: Bool,
  // Of all the plans in `answers`, the one whose worst regret is smallest. Its regret is measured
  // against the cheapest plan that the floors allow.
  safest: Choice<T>,
  // The earlier answers and the new ones, in order of rate.
  answers: List<Finding<T>>,
}

pub fn report_on<T: Owned + Copy>(
  knowledge: Knowledge<T>,
  low: Fraction,
  high: Fraction,
  is_cut_short: Bool,
) -> SurveyReport<T> {
  proved require is_bounded(low, high, knowledge.answers)
  claim identical(result.answers, knowledge.answers) and result.is_cut_short == is_cut_short
  claim covers(result.ranges, low, high)
  claim every range in result.ranges { range.is_accurate(result.answers) }
  claim is_greatest_doubt(result.doubt, result.ranges)
  claim is_safest(result.safest, low, high, result.answers)

  proof fraction.equality_is_by_value(low, high)
  ranges = if low.is_less_than(high) {
    ranges_of(knowledge, low, high)
  } else {
    [range_at(knowledge, low)]
  }

  SurveyReport {
    doubt: greatest_doubt(ranges),
    ranges,
    is_cut_short,
    safest: safest_of(knowledge, low, high),
    answers: knowledge.answers,
  }
}

// Cuts the envelope of the plans down to the interval.
fn ranges_of<T: Owned + Copy>(
  knowledge: Knowledge<T>,
  low: Fraction,
  high: Fraction,
) -> List<SurveyRange<T>> {
  proved require is_bounded(low, high, knowledge.answers) and not high.is_at_most(low)
  claim covers(result, low, high)
  claim every range in result { range.is_accurate(knowledge.answers) }

  pieces = knowledge.plans.pieces
  var ranges = List<SurveyRange<T>>()
  var at = knowledge.plans.position_at(low) else panic("there's an answer")
  var from = end_at(knowledge, low)
  loop {
    invariant spans(pieces, at, from.rate)
    invariant at + 1 == pieces.size or pieces[at + 1].is_ahead_of(from.rate)
    invariant low.is_at_most(from.rate) and not high.is_at_most(from.rate)
    invariant is_doubt(from.doubt, from.rate, knowledge.answers)
    invariant are_chained(ranges) and every range in ranges { range.has_width() }
    invariant every range in ranges { range.is_accurate(knowledge.answers) }
    invariant if ranges.size == 0 {
      from.rate == low
    } else {
      ranges[0].low == low and ranges[ranges.size - 1].hands_over_to(pieces[at].line, from.rate)
    }

    plan = knowledge.answer_for(pieces[at].found_at).plan
    prove plan.cost == pieces[at].line
    prove at + 1 == pieces.size or pieces[at].leads_to(pieces[at + 1])
    if pieces.get(at + 1)?.start is some(corner) and corner.is_less_than(high) {
      to = end_at(knowledge, corner)
      prove at + 2 == pieces.size or pieces[at + 1].leads_to(pieces[at + 2])
      proof piece_is_cheapest(knowledge, at, from.rate)
      proof piece_is_cheapest(knowledge, at, corner)
      ranges.push(range_of(plan, from, to))
      from = to
      at += 1
    } else {
      proof piece_is_cheapest(knowledge, at, from.rate)
      proof piece_is_cheapest(knowledge, at, high)
      ranges.push(range_of(plan, from, end_at(knowledge, high)))
      return ranges
    }
  }
}

// At a single rate, plans with different costs can be equally good, and some of those have no piece
// in the envelope.
fn range_at<T: Owned + Copy>(knowledge: Knowledge<T>, rate: Fraction) -> SurveyRange<T> {
  proved require is_answered(rate, knowledge.answers)
  claim result.low == rate and result.high == rate and result.is_accurate(knowledge.answers)

  var first = knowledge.answers[0].plan
  for at, answer in knowledge.answers {
    invariant was_found(first, knowledge.answers)
    invariant every i in 0..at { first.cost.is_at_most(knowledge.answers[i].plan.cost, rate) }

    if answer.plan.cost.is_cheaper_than(first.cost, rate) {
      prove every i in 0..at {
        answer.plan.cost.is_at_most(knowledge.answers[i].plan.cost, rate)
      } by {
        cost.order_is_transitive(answer.plan.cost, first.cost, knowledge.answers[i].plan.cost, rate)
      }

      first = answer.plan
    }
  }

  end = end_at(knowledge, rate)
  range_of(first, end, end)
}

// Two ranges share an end, and its doubt is slow to work out when the fractions are long.
type End { rate: Fraction, doubt: Fraction }

fn end_at<T: Owned>(knowledge: Knowledge<T>, rate: Fraction) -> End {
  proved require surround(knowledge.answers, rate)
  claim result.rate == rate and is_doubt(result.doubt, rate, knowledge.answers)

  End { rate, doubt: knowledge.doubt_at(rate) }
}

// What any one rival saves is a straight line, so the greatest doubt is at an end of the range.
fn range_of<T: Owned + Copy>(plan: Plan<T>, low: End, high: End) -> SurveyRange<T> {
  claim result.low == low.rate and result.high == high.rate and identical(result.plan, plan)
  claim every answers: List<Finding<T>> {
    if was_found(plan, answers) and low.fits(plan.cost, answers) and high.fits(plan.cost, answers) {
      result.is_accurate(answers)
    }
  } by {
    ends_decide_the_range(result, low, high, answers)
  }

  doubt = if low.doubt.is_less_than(high.doubt) { high.doubt } else { low.doubt }
  SurveyRange { low: low.rate, high: high.rate, plan, doubt }
}

fn greatest_doubt<T: Owned>(ranges: [SurveyRange<T>]) -> Fraction {
  proved require ranges.size > 0
  claim is_greatest_doubt(result, ranges)

  var greatest = ranges[0].doubt
  for at, range in ranges {
    invariant any other in ranges { other.doubt == greatest }
    invariant every i in 0..at { ranges[i].doubt.is_at_most(greatest) }

    if greatest.is_less_than(range.doubt) { greatest = range.doubt }
  }

  greatest
}

fn safest_of<T: Owned + Copy>(knowledge: Knowledge<T>, low: Fraction, high: Fraction) -> Choice<T> {
  proved require is_bounded(low, high, knowledge.answers)
  claim is_safest(result, low, high, knowledge.answers)

  plans: List<read Plan<T>> = knowledge.answers.map(answer => answer.plan)
  at_low = Benchmark { rate: low, cost: knowledge.cheapest_possible(low) }
  at_high = Benchmark { rate: high, cost: knowledge.cheapest_possible(high) }
  safest = safest_against(plans, at_low, at_high)
  prove every i in 0..plans.size { identical(plans[i], knowledge.answers[i].plan) }
  proof benchmarks_decide_regret(safest, at_low, at_high, knowledge.answers)
  safest
}

// The claims are written in these terms, which are never compiled.

internal spec fn SurveyRange.has_width(self) -> Bool { not @high.is_at_most(@low) }

// The next range starts where this one ends, with a flatter plan that costs the same there.
internal spec fn SurveyRange.hands_over_to(self, next: Cost, start: Fraction) -> Bool {
  @high == start and @plan.cost.ties(next, start) and not @plan.cost.is_no_steeper(next)
}

spec fn are_chained<T: Owned>(ranges: [SurveyRange<T>]) -> Bool {
  every i in 1..ranges.size {
    ranges[i - 1].hands_over_to(ranges[i].plan.cost, ranges[i].low)
  }
}

pub spec fn covers<T: Owned>(ranges: [SurveyRange<T>], low: Fraction, high: Fraction) -> Bool {
  ranges.size > 0
    and ranges[0].low == low
    and ranges[ranges.size - 1].high == high
    and are_chained(ranges)
    and if low == high {
      ranges.size == 1
    } else {
      every range in ranges { range.has_width() }
    }
}

// All the way across, the plan is the cheapest that was found, and no possible plan beats it by
// more than the doubt. At one of the ends, a possible plan does beat it by that much.
internal spec fn SurveyRange.is_accurate(self, answers: [Finding<T>]) -> Bool {
  opaque
  was_found(@plan, answers)
    and (every rate: Fraction {
      if rate.is_between(@low, @high) {
        is_cheapest_found(@plan.cost, rate, answers)
          and loses_at_most(@plan.cost, @doubt, rate, answers)
      }
    })
    and (may_lose(@plan.cost, @doubt, @low, answers)
      or may_lose(@plan.cost, @doubt, @high, answers))
}

// There's a step, and at no multiple of it does a possible plan beat this one by more than the
// tolerance.
internal spec fn SurveyRange.misses_nothing(
  self,
  settings: Settings,
  answers: [Finding<T>],
) -> Bool {
  opaque
  settings.step is some(step) and every rate: Fraction {
    if is_multiple(rate, step)
        and rate.is_between(settings.low, settings.high)
        and rate.is_between(@low, @high) {
      loses_at_most(@plan.cost, settings.tolerance, rate, answers)
    }
  }
}

spec fn End.fits<T: Owned>(self, cost: Cost, answers: [Finding<T>]) -> Bool {
  is_cheapest_found(cost, @rate, answers) and is_doubt(@doubt, @rate, answers)
}

pub spec fn is_greatest_doubt<T: Owned>(amount: Fraction, ranges: [SurveyRange<T>]) -> Bool {
  (any range in ranges { range.doubt == amount })
    and every range in ranges { range.doubt.is_at_most(amount) }
}

// The regret is never exceeded, it's possible at the end that's named, and every other plan that
// was found may lose as much.
pub spec fn is_safest<T: Owned>(
  choice: Choice<T>,
  low: Fraction,
  high: Fraction,
  answers: [Finding<T>],
) -> Bool {
  worst = choice.worst_regret
  was_found(choice.plan, answers)
    and (every rate: Fraction {
      if rate.is_between(low, high) { loses_at_most(choice.plan.cost, worst, rate, answers) }
    })
    and (choice.worst_at == low or choice.worst_at == high)
    and may_lose(choice.plan.cost, worst, choice.worst_at, answers)
    and every other in answers {
      may_lose(other.plan.cost, worst, low, answers)
        or may_lose(other.plan.cost, worst, high, answers)
    }
}
