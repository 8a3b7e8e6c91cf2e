# switchpoints
Finds the exact values of a price or weight at which the best plan changes, and calls your optimizer only at well-chosen points.

Each plan costs `fixed + per_unit * rate`, for a rate that nobody knows yet, such as the price of fuel. You have an optimizer that finds the cheapest plan for any one rate. `explore` asks it about the two ends of an interval, and then about the rates where known plans tie, until no better plan turns up. You get ranges of rates with their best plans, and the safest plan to commit to now. For n ranges, that takes at most 2n + 1 calls.

If your optimizer is slow, or only gets near the best, use `survey`. It can stop early, and says how much it may have missed. It can also keep to rates that your solver takes, such as whole cents.

## Using it
Add this folder to your project with `stet add PATH/TO/switchpoints local/switchpoints`.

```stet file=examples/explore.stet
import local/switchpoints { Cost, Fraction, Plan }

// Your optimizer. This one tries three ways to ship, but it could be a route search or a solver.
fn cheapest(fuel_price: Fraction) -> Plan<Text> {
  var best = plan("truck", 0, 40)
  for other in [plan("rail", 30, 20), plan("barge", 100, 5)] {
    if other.cost.is_cheaper_than(best.cost, fuel_price) { best = other }
  }

  best
}

fn plan(name: Str, fee: Int, liters: Int) -> Plan<Text> {
  Plan { details: name, cost: Cost { fixed: Fraction(fee), per_unit: Fraction(liters) } }
}

fn main() {
  report = switchpoints.explore(Fraction(1), Fraction(6), cheapest)
  for range in report.ranges {
    Console.print("{range.low} to {range.high}: {range.plan.details}")
  }

  safest = report.safest
  Console.print("{safest.plan.details} costs at most {safest.worst_regret} more than the best")
}
```
It prints:
```text output=examples/explore.stet
1 to 3/2: truck
3/2 to 14/3: rail
14/3 to 6: barge
rail costs at most 20 more than the best
```
demo/main.stet is a longer program, whose optimizer is a shortest-path search.

| In the report | What it is |
|-|-|
| `ranges` | Each has `low`, `high` and a `plan` that's best from one to the other, including both. They're in order. |
| `safest` | The `plan` whose `worst_regret` is smallest, and a rate `worst_at` where it's that large. Regret is how much more a plan costs than the best one at the same rate. Only the plans that the optimizer returned are considered, so one that's never best might be safer still. |
| `answers` | Each `rate` that was asked about and the `plan` that came back, in order of rate. |

A plan's `details` can be of any type of yours that can be copied. To maximize a profit, negate both parts of it.

| `explore` fails with | When |
|-|-|
| `OptimizerError` | An answer is worse, at its own rate, than a plan that the optimizer returned earlier or later. It holds both rates and both costs. |
| `BackwardInterval` | `low` is above `high`. |
| Your own failure | Your optimizer fails. That's how to cancel a search. To stop and still get a report, use `survey`. |

### Fractions
Rates and costs are fractions of any size, and are never rounded.
- Make one with `Fraction(3)`, `Fraction(7, 2)`, `Fraction.parse("1.35")`, `from_decimal`, `from_float` or `from_integers`.
- Work with `add`, `sub`, `mul`, `div`, `compare`, `is_less_than` and `==`. `cost.at(rate)` is a plan's whole cost.
- Read one with `numerator` and `denominator`, which are `big.Integer`s, or round it with `to_float()` or `to_fixed(2)`.

### What `explore` needs from your optimizer
- **Be exact.** There's no tolerance, so a solver that works in floats can get an `OptimizerError` when two plans nearly tie. Give costs as exact decimals where you can, since `from_float(0.1)` isn't quite 1/10. If the solver takes whole numbers, have it minimize `fixed * denominator + per_unit * numerator`. Of plans that tie exactly, it may return any.
- **Have finitely many best costs.** If the best plan changes smoothly with the rate, there's always another to find, and the search goes on until your optimizer fails. The rates can then double in length with each call, and take seconds each by the 18th. So to stop such a search, limit the size of `rate.denominator`, and not just the number of calls.

A plan that it never returns can't be noticed, so an optimizer that's wrong but never contradicts itself gets ranges for just the plans that it gave.

## Stopping early
For `survey`, your optimizer returns any plan, and a *floor*: its promise that no plan costs less than that at this rate. A solver's lower bound will do. A plan is *possible* if it breaks no floor. The *doubt* at a rate is the most that a possible plan could save there against the cheapest plan found.

`survey` asks about the low end and then the high end. After that, a rate is *open* if two ranges meet there, it has no answer, and its doubt is above your tolerance. It always asks about the open rate with the most doubt, the lowest on a tie, until none is open or it reaches your limit on calls. With a step, or if that rate is a very long fraction, it may ask about one close by, as described below.

```stet file=examples/survey.stet
import local/switchpoints { Cost, Estimate, Fraction, Plan, SurveyReport }

// Your optimizer. This one only promises that its plan is within 1 of the best.
fn nearly_cheapest(fuel_price: Fraction) -> Estimate<Text> {
  var best = plan("truck", 0, 40)
  for other in [plan("rail", 30, 20), plan("barge", 100, 5)] {
    if other.cost.is_cheaper_than(best.cost, fuel_price) { best = other }
  }

  Estimate { plan: best, floor: best.cost.at(fuel_price).sub(Fraction(1)) }
}

fn plan(name: Str, fee: Int, liters: Int) -> Plan<Text> {
  Plan { details: name, cost: Cost { fixed: Fraction(fee), per_unit: Fraction(liters) } }
}

fn show(report: SurveyReport<Text>) {
  Console.print("{report.answers.size} answers, cut short: {report.is_cut_short}")
  for range in report.ranges {
    Console.print("  {range.low} to {range.high}: {range.plan.details}, doubt {range.doubt}")
  }

  Console.print("  safest: {report.safest.plan.details}, regret {report.safest.worst_regret}")
}

fn main() {
  (low, high, tolerance) = (Fraction(1), Fraction(6), Fraction(10))
  first = switchpoints.survey(low, high, nearly_cheapest, tolerance, max_calls: 2)
  show(first)

  // Later, go on from where it stopped.
  show(switchpoints.survey(low, high, nearly_cheapest, tolerance, 100, earlier: first.answers))

  // If your optimizer only takes whole cents, give it a step.
  cents = switchpoints.survey(low, high, nearly_cheapest, tolerance, 100, step: Fraction(1, 100))
  Console.print("asked about {cents.answers.map(answer => answer.rate.to_fixed(2)).join(", ")}")
}
```
It prints:
```text output=examples/survey.stet
2 answers, cut short: true
  1 to 20/7: truck, doubt 293/7
  20/7 to 6: barge, doubt 293/7
  safest: barge, regret 66
4 answers, cut short: false
  1 to 3/2: truck, doubt 108/13
  3/2 to 14/3: rail, doubt 108/13
  14/3 to 6: barge, doubt 1
  safest: rail, regret 21
asked about 1.00, 2.86, 4.67, 6.00
```

| In a survey's report | What it is |
|-|-|
| `ranges` | As above, but of the cheapest plans that were found. Each has the greatest `doubt` anywhere in it, ends included. |
| `doubt` | The greatest doubt of all. Weak floors can leave it above the tolerance, since no rate is asked about twice. So can a step, or a long rate. |
| `is_cut_short` | Whether a rate was still open when the calls ran out. |
| `safest` | As above, but with regret measured against the cheapest possible plan. |
| `answers` | Each `rate` with its `plan` and `floor`, in order of rate, including the earlier ones. |

`earlier` can be another report's `answers`, or your own `Finding { rate, plan, floor }` records in any order. They count as answers in every way, even outside the interval, but use up no calls.

| `survey` fails with | When |
|-|-|
| `BrokenFloor` | Some answer's plan breaks some answer's floor, even its own. It holds the `floor` and its `rate`, and the plan's `cost` and the rate that it was `found_at`. |
| `BackwardInterval` | `low` is above `high`. |
| `NegativeTolerance` | The tolerance is below zero. |
| `DuplicateAnswer` | Two earlier answers are for one rate. |
| `TooFewCalls` | `max_calls` is below the number of different ends that have no earlier answer. |
| `NonPositiveStep` | The `step` is zero or less, and none of the four refusals above applies. It holds the step. |
| Your own failure | Your optimizer fails. |

A survey that fails returns no answers. If they're costly, have your optimizer save each one, and pass them as `earlier` next time.

Floors are compared exactly, so if your solver works in floats, lower its bound by more than its rounding error.

With an optimizer that takes no time, a survey of 1,000 calls usually took a tenth of a second or less, 10,000 took up to two seconds, and 50,000 took up to about a minute. Long fractions are slower: see "Long rates" below.

### When one floor is weak
No rate is asked about twice, so a floor that's far too low stays in the search. Just one, as from a solver that once ran out of time, can spoil it in two ways.
- **It can end the search.** A rate that has an answer isn't open, whatever its doubt. If your solver returns truck with a floor of 0 at 20/7, where truck and barge meet, the search stops, isn't cut short, and never finds rail.
- **It can take your calls.** The doubt is greatest beside that floor, so the search may ask ever nearer to its rate, and leave the rest of the interval unasked.

Either way the report's `doubt` is right, and stays above your tolerance. So check that, and not just `is_cut_short`. Then continue without the weak answer, and give your solver more time. That rate can then be asked about again.

```stet file=examples/without_weak.stet
import local/switchpoints { Finding, Fraction }

// Keeps the answers whose floor is within `max_gap` of their plan's cost.
pub fn without_weak(answers: [Finding<Text>], max_gap: Fraction) -> List<Finding<Text>> {
  answers.filter(answer => {
    gap = answer.plan.cost.at(answer.rate).sub(answer.floor)
    not max_gap.is_less_than(gap)
  })
}
```
Pass `earlier: without_weak(first.answers, max_gap)`, where `max_gap` is the most that your solver leaves when it has enough time. An answer that you leave out takes its plan with it, and if it was for an end, `max_calls` has to allow a call for that end.

### Asking only about whole cents
Don't round a rate yourself, since your floor would then be for another rate than the one that you were asked about. Give `survey` a `step`, which may be any fraction above zero. `explore` takes none.

- It picks an open rate as above, and then asks about the nearest whole multiple of the step. Halfway between two, it takes the lower, also for negative rates. Multiples are counted from zero, and not from `low`.
- If that multiple already has an answer or is outside the interval, it asks about the next multiple on the open rate's other side. If neither can be asked, it passes over the rate, which then isn't open and doesn't make the search cut short.
- Rates are ranked by their own doubt, and not their multiples'. One that itself has an answer isn't open.
- The answer is recorded for the rate that was really asked. Nothing in the report is rounded, so ranges may still meet at 14/3.
- The two ends are asked just as you give them. Neither they nor the rates of `earlier` have to be multiples.

With floors equal to the plans' costs, a search that isn't cut short has missed no plan that saves more than the tolerance at any multiple in the interval. Between two multiples it may have, so the report's `doubt` can be above your tolerance. If those rates matter, continue with a finer step.

**Check a step that you read from text.** `Fraction.parse` returns none for text that it can't read, such as "1e-2", or "0.01" with a newline after it, and a `step` of none means no step. So `step: Fraction.parse(text)` compiles, and can silently ask your solver about 20/7. To have bad text stop your program, pass `step: read_step(text)`:

```stet file=examples/read_step.stet
import local/switchpoints { Fraction }

pub data UnreadableStep { text: Text }

pub fn read_step(text: Str) -> Fraction { Fraction.parse(text) else fail UnreadableStep { text } }
```
Don't make a step from a float either, since `from_float(0.01)` isn't quite a cent.

### Long rates
If the best plan changes smoothly with the rate, each rate where two plans tie can have many times the digits of the last. So with no step and a tolerance above zero, an open rate is *long* if its denominator is above 10^18, and is treated as if you had given the *fine step*. That's 1/10^18, times the interval's width if that's less than 1. Other open rates are asked about exactly, and nothing in the report is rounded. As with any step, a long rate is passed over if neither multiple can be asked, and its doubt can then stay above a very small tolerance.

With a tolerance of 1/10^9, 1,000 calls of a ridge regression with five weights took about a second.

**A tolerance of zero with no step stays exact, and may be slow.** Just 20 calls of that regression can then take minutes, so a limit on calls won't protect you. Give a tolerance above zero, however small, or a step.

## What's proved
These hold whatever your optimizer answers, except where they say that it has to be right. They have three limits:
- None is about speed. With no step and no tolerance, or in `explore`, nothing limits how long the rates get.
- The rules on failures are about those that the search raises itself. If your optimizer runs another search and that fails, its failure is passed on, and looks the same.
- The proofs are checked for plans whose `details` are an Int, and those of `explore` for the demo's routes too. They rely on the claims of `big` and std.

### Of `explore`
Of every report:
- The ranges cover the interval with no gaps or overlaps. Each has some width, unless the interval is a single rate.
- Neighboring plans cost exactly the same where they meet, and the later one has the smaller per-unit cost.
- Each range's plan came from the optimizer, and no plan that was found is cheaper anywhere in that range. If the optimizer is right, nor is any plan that wasn't found.
- If the optimizer is right, the safest plan's regret reaches `worst_regret` at `worst_at` and never exceeds it in the interval, and no plan that was found has a smaller worst regret. If it's wrong, the real regret can be larger.
- `answers` holds exactly what the optimizer returned, and n ranges took at most 2n + 1 calls.

Of every search that returns or fails:
- No rate is asked about twice, and none is outside the interval.
- An optimizer that only returns k different costs is asked at most 2k + 1 times.
- It fails with an `OptimizerError` exactly when one answer is worse than another answer's plan, and the error names two such answers. Only a backward interval is refused.
- Nothing more is asked after the first contradiction, or after the optimizer fails. Its failure is passed on.

The search can't stall between two calls. So it ends if the optimizer has finitely many costs and always answers. That follows from the limit of 2k + 1 calls, and has no proof of its own.

No answer can make `explore` panic, short of running out of memory or stack.

### Of `survey`
Of every report:
- The ranges cover the interval with no gaps or overlaps, and have some width unless it's a single rate. Neighboring plans cost exactly the same where they meet.
- Each range's plan is from an answer, and no plan that was found is cheaper anywhere in that range.
- No possible plan beats a range's plan in that range by more than its doubt, and one does beat it by just that much. If your floors are true, every plan that exists is possible. The report's `doubt` is the greatest of the ranges'.
- No possible plan beats the safest by more than `worst_regret` in the interval, and one does at `worst_at`. No plan that was found has a smaller worst regret.
- `answers` holds exactly the earlier answers and what the optimizer returned, in order of rate.
- It's cut short exactly when a rate is still open, and then it has used all its calls. A survey that isn't cut short may still have missed a much better plan, because of weak floors or between two multiples of a step, so look at its `doubt`.
- With a step, and every answer's floor equal to its plan's cost, a survey that isn't cut short has missed no possible plan that saves more than the tolerance at any multiple in the interval.

Of every survey that returns or fails:
- Every rate that's asked about is in the interval and has no answer yet, earlier or new. There are at most `max_calls` calls.
- With a step, every rate that's asked about, other than the two ends, is a whole multiple of it.
- With a tolerance above zero and no step, every rate that's asked about, other than the two ends, has a denominator of at most 10^18 or is a whole multiple of the fine step.
- It asks about the ends that have no answer, low first, and then always about the open rate with the most doubt, the lowest on a tie. With a step, or for a long rate, it asks about that open rate's nearest multiple, the lower of two that are equally near. If that can't be asked, it asks about the next one on the rate's other side.
- The same answers always lead to the same next question, given the same interval, tolerance and step. So a survey that continues from another's answers asks what a larger limit would have, as long as your optimizer answers as it would have then.
- It refuses exactly when there's a backward interval, a negative tolerance, two earlier answers for one rate, too few calls for the ends, or a step of zero or less. It then asks nothing. A refusal for the step holds that step.
- Otherwise it fails with a `BrokenFloor` exactly when some answer's plan breaks some answer's floor, and the error names such a floor and plan. So true floors are never blamed.
- Nothing more is asked after a floor is broken, even by an earlier answer, or after the optimizer fails. Its failure is passed on.

A survey always ends if the optimizer does, and no answer can make it panic, short of running out of memory or stack.

### Of fractions
- Adding, subtracting, multiplying, dividing and comparing are exact.
- Every fraction is in lowest terms, and two are `==` exactly when they're the same number.

## What's only tested
- The order of `explore`'s questions, and which plan is chosen when several are equally good. The tests compare whole searches with brute force, on plans that often tie and on large fractions, for optimizers that are right, wrong once or wrong often.
- Which plan a survey chooses when several are equally good, which end it names when the regret is the same at both, and the numbers that its refusals hold, other than the step. The tests compare whole surveys with brute force, with and without a step, with long rates, for true floors and broken ones, and stop and continue them.
- That with floors equal to the plans' costs, no tolerance, no step, no earlier answers and calls to spare, `survey` asks about the same rates as `explore`, and gives the same ranges and safest plan.
- That continuing without a weak answer gets a survey past it, and that `read_step` stops at bad text.
- Converting fractions to and from text, decimals and floats, and the wording of errors.
- That the code above is what's in examples/, and that the two programs print what's shown.
- That another project can add the package, prove it and run those programs. That's slow/importer.sh.
- That a project which says `must not panic` can call every function, and rely on the claims. That's slow/strict_importer.sh.

Those two scripts prove the package again, which takes minutes, so `stet test` leaves them out. After a change, run each with `sh` from this folder.

With an optimizer that takes no time, `explore` found 100,000 ranges in about half a second.
