# switchpoints
This Stet package finds the exact prices at which the best plan changes.

Say that each plan costs `fixed + per_unit * rate`, for a *rate* that nobody knows yet, such as the price of fuel. You have an *optimizer*, a function that finds the cheapest plan for any one rate. The package asks it about the two ends of an interval, and then about the rates where known plans tie. You get ranges of rates, each with its best plan. You also get the *safest* plan to commit to now, which is the one with the smallest worst regret. A plan's *regret* is how much more it costs than the best plan at the same rate.

There are two searches.
- Use **`explore`** if your optimizer always finds the best plan, takes any rate, and is quick enough to call about twice for each range. Its answer is exact.
- Use **`survey`** if your optimizer is slow, only gets near the best, has endlessly many plans, or only takes rates such as whole cents. It can stop early and go on later, and it says how much it may have missed.

Add the package to your project with `stet add PATH/TO/switchpoints local/switchpoints`. To try either program below, save it as src/main.stet and run `stet run src/main.stet`.

## Using `explore`
```stet file=examples/explore.stet
import local/switchpoints { Cost, Fraction, Plan }

// Your optimizer. This one tries three ways to ship, but it could be a route search or a solver.
fn cheapest(fuel_price: Fraction) -> Plan<Text> {
  var best = plan("truck", 0, 40)
  for other in [plan("rail", 30, 20), plan("barge", 100, 5)] {
    if other.cost.is_cheaper_than(best.cost, fuel_price) { best = other }
  }

  best
}

fn plan(name: Str, fee: Int, liters: Int) -> Plan<Text> {
  Plan { details: name, cost: Cost { fixed: Fraction(fee), per_unit: Fraction(liters) } }
}

fn main() {
  report = switchpoints.explore(Fraction(1), Fraction(6), cheapest)
  for range in report.ranges {
    Console.print("{range.low} to {range.high}: {range.plan.details}")
  }

  safest = report.safest
  Console.print("{safest.plan.details} costs at most {safest.worst_regret} more than the best")
}
```
It prints:
```text output=examples/explore.stet
1 to 3/2: truck
3/2 to 14/3: rail
14/3 to 6: barge
rail costs at most 20 more than the best
```
The report has three fields.
- `ranges` are in order of rate. Each has a `plan` that's best from its `low` to its `high`, including both.
- `safest` has a `plan`, its `worst_regret`, and a rate `worst_at` where the regret is that large.
- `answers` has each `rate` that was asked about and the `plan` that came back, in order of rate.

A plan's `details` can be of any type that can be copied. To maximize a profit, negate both parts of it. [demo/main.stet](demo/main.stet) is a longer program, whose optimizer is a shortest-path search.

## Using `survey`
Here your optimizer returns any plan, along with a *floor*. That's its promise that no plan costs less at this rate, and a solver's lower bound will do. A plan is *possible* if it breaks no floor. The *doubt* at a rate is the most that a possible plan could save there against the cheapest plan found.

A survey asks where the doubt is greatest. It stops when no rate that it can ask about has more doubt than your `tolerance`, or when it has made `max_calls` calls.

```stet file=examples/survey.stet
import local/switchpoints { Cost, Estimate, Fraction, Plan, SurveyReport }

// Your optimizer. This one only promises that its plan is within 1 of the best.
fn nearly_cheapest(fuel_price: Fraction) -> Estimate<Text> {
  var best = plan("truck", 0, 40)
  for other in [plan("rail", 30, 20), plan("barge", 100, 5)] {
    if other.cost.is_cheaper_than(best.cost, fuel_price) { best = other }
  }

  Estimate { plan: best, floor: best.cost.at(fuel_price).sub(Fraction(1)) }
}

fn plan(name: Str, fee: Int, liters: Int) -> Plan<Text> {
  Plan { details: name, cost: Cost { fixed: Fraction(fee), per_unit: Fraction(liters) } }
}

fn show(report: SurveyReport<Text>) {
  Console.print("{report.answers.size} answers, cut short: {report.is_cut_short}")
  for range in report.ranges {
    Console.print("  {range.low} to {range.high}: {range.plan.details}, doubt {range.doubt}")
  }

  Console.print("  safest: {report.safest.plan.details}, regret {report.safest.worst_regret}")
}

fn main() {
  (low, high, tolerance) = (Fraction(1), Fraction(6), Fraction(10))
  first = switchpoints.survey(low, high, nearly_cheapest, tolerance, max_calls: 2)
  show(first)

  // Later, go on from where it stopped.
  show(switchpoints.survey(low, high, nearly_cheapest, tolerance, 100, earlier: first.answers))

  // If your optimizer only takes whole cents, give it a step.
  cents = switchpoints.survey(low, high, nearly_cheapest, tolerance, 100, step: Fraction(1, 100))
  Console.print("asked about {cents.answers.map(answer => answer.rate.to_fixed(2)).join(", ")}")
}
```
It prints:
```text output=examples/survey.stet
2 answers, cut short: true
  1 to 20/7: truck, doubt 293/7
  20/7 to 6: barge, doubt 293/7
  safest: barge, regret 66
4 answers, cut short: false
  1 to 3/2: truck, doubt 108/13
  3/2 to 14/3: rail, doubt 108/13
  14/3 to 6: barge, doubt 1
  safest: rail, regret 21
asked about 1.00, 2.86, 4.67, 6.00
```
The report has five fields.
- `ranges` have the cheapest plans that were found, each with the greatest `doubt` anywhere in it.
- `doubt` is the greatest of those. **Always check it,** since weak floors or rounded rates can leave it above your tolerance even when the survey wasn't cut short.
- `is_cut_short` says whether there was still a rate to ask about when the calls ran out.
- `safest` is as above, with regret measured against the cheapest possible plan.
- `answers` has each `rate` with its `plan` and `floor`, in order of rate, including any earlier ones.

## What's proved
These rules hold whatever your optimizer answers, except where they say otherwise. The next sections give the failures and the order of questions that they refer to.

**In both searches:**
- The ranges cover the interval with no gaps or overlaps, and each has some width unless the interval is a single rate. Neighboring plans cost exactly the same where they meet, and the later one has the smaller per-unit cost.
- Each range's plan is from an answer, and no plan that was found is cheaper anywhere in that range.
- `answers` holds exactly what the optimizer returned and any earlier answers, in order of rate.
- No rate that has an answer is asked about, and nor is one outside the interval.
- A search is refused exactly for the reasons that are listed, and then asks nothing. Otherwise the optimizer is blamed exactly when its answers contradict each other, and the error names the contradiction.
- Nothing more is asked after a contradiction, or after the optimizer fails. Its failure is passed on.
- No answer can cause a panic, short of running out of memory or stack.

**In `explore`:**
- If the optimizer is right, no plan at all beats a range's plan in that range.
- If it's right, the safest plan's regret reaches `worst_regret` at `worst_at` and never exceeds it in the interval, and no plan that was found has a smaller worst regret. If it's wrong, the real regret can be larger.
- Finding n ranges takes at most 2n + 1 calls, and an optimizer that only returns k different costs gets at most 2k + 1. The search can't stall between calls. It follows that it ends if such an optimizer always answers, though that has no proof of its own.

**In `survey`:**
- A range's `doubt` is exactly the most that a possible plan could save in it, and the report's is the greatest of those. If your floors are true, every plan that exists is possible.
- No possible plan beats the safest by more than `worst_regret` in the interval, and one does by that much at `worst_at`. No plan that was found has a smaller worst regret.
- It makes at most `max_calls` calls, and ends if each of them does. It's cut short exactly when a rate is still open, and then it has used them all.
- Each question is the one that the rules below choose. So with a step, every rate but the two ends is a multiple of it. With no step and a tolerance above zero, each such rate has a denominator of at most 10^18 or is a multiple of the fine step.
- The same answers, interval, tolerance and step always lead to the same next question. So continuing asks what a larger limit would have, if your optimizer answers as it would have then.
- With a step, and every floor equal to its plan's cost, a survey that isn't cut short has missed no possible plan that saves more than the tolerance at any multiple in the interval.

**Fractions** add, subtract, multiply, divide and compare exactly. They're always in lowest terms, and two are `==` exactly when they're the same number.

The proofs say nothing about speed. They only cover the failures that the search raises itself, so if your optimizer runs another search and that fails, its failure is passed on and looks the same. They're checked for plans whose `details` are an Int, and they rely on the claims of `big` and std.

## What's only tested
Whole searches are compared with brute force, for right and wrong optimizers. Only tests check these things:
- The order of `explore`'s questions, which plan is chosen when several are equally good, and which end is named when the regret is the same at both.
- The numbers that a refusal holds, other than the step, and the wording of every failure.
- That `survey` asks about the same rates as `explore`, and gives the same ranges and safest plan, if it has floors equal to the plans' costs, no tolerance, no step, no earlier answers and calls to spare.
- Converting fractions to and from text, decimals and floats.
- That the code on this page works as shown.
- That another project can add the package and rely on its claims, even one that says `must not panic`.

## Failures
If your optimizer fails, the search fails in the same way, which is how to cancel one. A search that fails returns no answers. To stop and still get a report, use `survey` with a limit.

A search is refused for the first of these reasons that applies, before any earlier answers' floors are checked. Only the first applies to `explore`.

| Refusal | Reason |
|-|-|
| `BackwardInterval` | `low` is above `high`. |
| `NegativeTolerance` | The tolerance is below zero. |
| `DuplicateAnswer` | Two earlier answers are for one rate. |
| `TooFewCalls` | `max_calls` is below the number of different ends that have no earlier answer, as a negative limit always is. |
| `NonPositiveStep` | The `step` is zero or less. |

A search also fails if the answers contradict each other.
- `explore` fails with an `OptimizerError` if one answer is worse, at its own rate, than another answer's plan. The error holds both rates and both costs.
- `survey` fails with a `BrokenFloor` if any answer's plan breaks any answer's floor, even its own. The error holds the `floor` and its `rate`, and the plan's `cost` and the rate that it was `found_at`.

## What your optimizer has to do
In either search, the safest plan is chosen from those that were returned, so one that's never best might be safer still.

- **For `explore`, it has to be right.** It may return any of the plans that tie exactly. If it's wrong but never contradicts itself, that can't be noticed, and you get ranges for just the plans that it gave.
- **Its costs and floors are compared exactly.** A solver that works in floats can get an `OptimizerError` when two plans nearly tie, so give costs as exact decimals where you can. For `survey`, lower such a solver's floor by more than its rounding error. If your solver takes whole numbers, have it minimize `fixed * denominator + per_unit * numerator`, with the rate's numerator and denominator.
- **For `explore`, it needs finitely many best costs.** If the best plan changes smoothly with the rate, the search goes on until your optimizer fails, and the rates can double in length with each call. To stop such a search, limit the size of `rate.denominator`, and not just the number of calls.

## The finer rules of `survey`
### Which rate is asked next
It asks about the low end and then the high end, unless they have answers. After that, a rate is *open* if two ranges meet there, it has no answer, and its doubt is above your tolerance. It always picks the open rate with the most doubt, or the lowest of those that tie. It asks about just that rate, unless there's a step or the rate is long.

### Asking only about whole cents
Don't round a rate yourself, since your floor would then be for the wrong rate. Give `survey` a `step`, which may be any fraction above zero.
- It picks an open rate as above, by that rate's own doubt, and asks about the nearest whole multiple of the step. Halfway between two, it takes the lower, also for negative rates. Multiples are counted from zero, and not from `low`.
- If that multiple has an answer or is outside the interval, it asks about the next one on the rate's other side. If neither can be asked, the rate is passed over, and doesn't count as open.
- The ends and the earlier answers needn't be multiples, and the ends are asked just as you give them.
- An answer is recorded for the rate that was really asked. Nothing in the report is rounded, so ranges may still meet at 14/3.

A better plan can hide between two multiples. If those rates matter, continue with a finer step.

**Check a step that you read from text.** `Fraction.parse` returns none for text such as "1e-2", or "0.01" with a newline after it, and a `step` of none silently means no step. To have bad text stop your program, pass `step: read_step(text)`. Don't make a step from a float either, since `from_float(0.01)` isn't quite a cent.

```stet file=examples/read_step.stet
import local/switchpoints { Fraction }

pub data UnreadableStep { text: Text }

pub fn read_step(text: Str) -> Fraction { Fraction.parse(text) else fail UnreadableStep { text } }
```

### Long rates
If the best plan changes smoothly with the rate, each tie can have many times the digits of the last. So with no step and a tolerance above zero, an open rate is *long* if its denominator is above 10^18, and is treated as if you had given the *fine step*. That's 1/10^18, times the interval's width if that's less than 1. As with any step, a long rate can be passed over, and its doubt can then stay above a very small tolerance.

**With no step and a tolerance of zero, every rate stays exact, and even a few calls can take minutes.** A limit on calls won't protect you, so give a step or a tolerance above zero, however small.

### Continuing from earlier answers
`earlier` can be another report's `answers`, or your own `Finding { rate, plan, floor }` records in any order. They count as answers in every way, even outside the interval, but use up no calls.

If answers are costly, have your optimizer save each one, so that a failure loses none. Write each fraction as text, and read it back with `Fraction.parse`. That returns none for a number of more than 5,000 digits, which a saved answer can exceed, so pass a larger `max_digits` for your own files.

### When one floor is weak
No rate is asked about twice, so one floor that's far too low, as from a solver that ran out of time, can spoil a survey in two ways.
- **It can end the search.** If your solver returns truck with a floor of 0 at 20/7, where truck and barge meet, the search stops, isn't cut short, and never finds rail.
- **It can take your calls.** The search may ask ever nearer to that floor's rate, and leave the rest of the interval unasked.

Either way, the report's `doubt` is right, and stays above your tolerance. Give your solver more time, and continue with `earlier: without_weak(first.answers, max_gap)`, where `max_gap` is the most that it leaves when it has enough. An answer that you leave out takes its plan with it, and if it was for an end, `max_calls` has to allow a call for that end.

```stet file=examples/without_weak.stet
import local/switchpoints { Finding, Fraction }

// Keeps the answers whose floor is within `max_gap` of their plan's cost.
pub fn without_weak(answers: [Finding<Text>], max_gap: Fraction) -> List<Finding<Text>> {
  answers.filter(answer => {
    gap = answer.plan.cost.at(answer.rate).sub(answer.floor)
    not max_gap.is_less_than(gap)
  })
}
```

## Fractions
Rates and costs are fractions of any size, and arithmetic on them is exact. A search only rounds the rate that a survey asks about, when there's a step or that rate is long.
- Make one with `Fraction(3)`, `Fraction(7, 2)`, `from_decimal`, `from_integers` or `from_float`. The last keeps a float's exact value, so `from_float(0.1)` isn't quite 1/10.
- `Fraction.parse` reads text such as "3", "-1.35" or "7/2". Each number in it may have up to `max_digits` digits, which is 5,000 unless you pass more.
- Work with `add`, `sub`, `mul`, `div`, `compare`, `is_less_than` and `==`. `cost.at(rate)` is a plan's whole cost.
- Read one with `numerator` and `denominator`, which are `big.Integer`s, or round it with `to_float()` or `to_fixed(2)`.

## Speed
These times are for optimizers that take next to no time themselves.

| Search | Time |
|-|-|
| `explore`, finding 100,000 ranges | About half a second |
| `explore`, if the best plan changes smoothly | Seconds for each call, by the 18th |
| `survey`, 1,000 calls | Usually a tenth of a second or less |
| `survey`, 10,000 calls | Up to two seconds |
| `survey`, 50,000 calls | Up to about a minute |
| `survey` of a ridge regression with five weights, 1,000 calls with a tolerance of 1/10^9 | About a second |
| The same, 20 calls with no tolerance and no step | Minutes |

Your project's first `stet prove` can take a few minutes, since it may have to prove the package's claims again.

To change the package itself, see [MAINTAINING.md](MAINTAINING.md).
