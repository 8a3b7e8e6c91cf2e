// Turns answers with floors into ranges and a safest plan, each with how much it may have missed.
import ./answer { Answer, Plan }
import ./findings { Findings }
import ./floor { Finding }
import ./fraction { Fraction }
import ./regret { Benchmark, Choice, safest_against }

// Of the plans that were found, this one is cheapest at every rate from `low` to `high`, including
// both. A plan that wasn't found could save up to `doubt` against it.
pub data SurveyRange<T: Owned> { low: Fraction, high: Fraction, plan: Plan<T>, doubt: Fraction }

pub data SurveyReport<T: Owned> {
  // In order of rate. Each starts where the one before it ends.
  ranges: List<SurveyRange<T>>,
  // The greatest doubt of any range. Weak floors can leave it above the tolerance.
  doubt: Fraction,
  // The limit on calls was reached while a rate was still open.
  is_cut_short: Bool,
  // Of all the plans in `answers`, the one whose worst regret is smallest. Its regret is measured
  // against the cheapest plan that the floors allow.
  safest: Choice<T>,
  // The earlier answers and the new ones, in order of rate.
  answers: List<Finding<T>>,
}

// Both ends of the interval have to have answers.
pub fn report_on<T: Owned + Copy>(
  findings: Findings<T>,
  low: Fraction,
  high: Fraction,
  is_cut_short: Bool,
) -> SurveyReport<T> {
  ranges = if low.is_less_than(high) {
    ranges_of(findings, low, high)
  } else {
    [range_at(findings, low)]
  }

  SurveyReport {
    doubt: greatest_doubt(ranges),
    ranges,
    is_cut_short,
    safest: safest_of(findings, low, high),
    answers: findings.answers,
  }
}

// Cuts the envelope of the plans down to the interval.
fn ranges_of<T: Owned + Copy>(
  findings: Findings<T>,
  low: Fraction,
  high: Fraction,
) -> List<SurveyRange<T>> {
  pieces = findings.plans.pieces
  var ranges = List<SurveyRange<T>>()
  var at = findings.plans.position_at(low) else panic("there's an answer")
  var from = end_at(findings, low)
  loop {
    plan = findings.answer_for(pieces[at].found_at).plan
    if pieces.get(at + 1)?.start is some(corner) and corner.is_less_than(high) {
      to = end_at(findings, corner)
      ranges.push(range_of(plan, from, to))
      from = to
      at += 1
    } else {
      ranges.push(range_of(plan, from, end_at(findings, high)))
      return ranges
    }
  }
}

// At a single rate, plans with different costs can be equally good, and some of those have no piece
// in the envelope.
fn range_at<T: Owned + Copy>(findings: Findings<T>, rate: Fraction) -> SurveyRange<T> {
  cheapest = findings.plans.lowest_at(rate) else panic("there's an answer")
  first = findings.answers.first_where(
    answer => not cheapest.line.is_cheaper_than(answer.plan.cost, rate)
  ) else panic("the cheapest plan is in an answer")
  end = end_at(findings, rate)
  range_of(first.plan, end, end)
}

// Two ranges share an end, and its doubt is slow to work out when the fractions are long.
type End { rate: Fraction, doubt: Fraction }

fn end_at<T: Owned>(findings: Findings<T>, rate: Fraction) -> End {
  End { rate, doubt: findings.doubt_at(rate) }
}

// What any one rival saves is a straight line, so the greatest doubt is at an end of the range.
fn range_of<T: Owned + Copy>(plan: Plan<T>, low: End, high: End) -> SurveyRange<T> {
  doubt = if low.doubt.is_less_than(high.doubt) { high.doubt } else { low.doubt }
  SurveyRange { low: low.rate, high: high.rate, plan, doubt }
}

fn greatest_doubt<T: Owned>(ranges: [SurveyRange<T>]) -> Fraction {
  var greatest = ranges[0].doubt
  for range in ranges {
    if greatest.is_less_than(range.doubt) { greatest = range.doubt }
  }

  greatest
}

fn safest_of<T: Owned + Copy>(findings: Findings<T>, low: Fraction, high: Fraction) -> Choice<T> {
  safest_against(
    findings.answers.map(answer => Answer { rate: answer.rate, plan: answer.plan }),
    Benchmark { rate: low, cost: findings.cheapest_possible(low) },
    Benchmark { rate: high, cost: findings.cheapest_possible(high) },
  )
}
