// Compares `survey` with its model, for solvers that stop short of the best or break their floors.
// It's also compared with a longer survey, with `explore`, and with every multiple of a step.
import switchpoints { Estimate, Finding, Fraction, Range, SurveyReport, explore, survey }
import ../helpers { Small }
import ./model/line { Line, best_lines, least_cost }
import ./model/number { Number }
import ./model/survey_model { Request, Said }
import ./worlds {
  AnyCosts, Bends, Crowd, Few, Quotient, Share, SmallLines, World, any_world, lopsided_lines,
  small_world, squeezed_world, step_for,
}

// What the solver does on one call. It returns a plan that's best or any plan, and a floor that's
// `slack` below the best cost. A number picks one of the plans that fit.
data Habit { is_best: Bool, pick: u8, slack: Few }

fn Habit.answer(self, lines: [Line], rate: Number) -> Said {
  choices = if @is_best { best_lines(lines, rate) } else { copy lines }
  floor = least_cost(lines, rate).minus(Number(@slack * @slack))
  Said { rate, line: choices[@pick % choices.size], floor }
}

type Sixths = Int where -2 <= it <= 8
type EarlierAnswers = List<(Sixths, Habit)> where it.size <= 4
type CallCount = Int where 2 <= it <= 10

// An earlier answer's rate is so many sixths of the way across the interval, so it may be at an end
// or outside. If the interval is a single rate, it's so many units away.
data Setup { tolerance: Few, max_calls: CallCount, earlier: EarlierAnswers, habits: [Habit; 5] }

fn Setup.request(self, world: World) -> Request {
  World { lines, low, high } = world
  step = if low.is_below(high) { high.minus(low).over(Number(6)) } else { Number(1) }
  var earlier = List<Said>()
  for (sixths, habit) in @earlier {
    rate = Number.from_fraction(low.plus(step.times(Number(sixths))).to_fraction())
    if not earlier.any(said => said.rate.equals(rate)) { earlier.push(habit.answer(lines, rate)) }
  }

  Request { low, high, tolerance: Number(@tolerance, 2), max_calls: @max_calls, earlier }
}

// The floors are true, so it isn't blamed, and no plan in the world saves more than is stated.
fn try_true_floors(world: World, setup: Setup, step: Number? = none) {
  outcome = Request { ..setup.request(world), step }.check((rate, count) => {
    setup.habits[count % setup.habits.size].answer(world.lines, rate)
  })

  report = outcome else panic("true floors were blamed")
  for line in world.lines {
    for range in report.ranges {
      for rate in [range.low, range.high] {
        expect not range.doubt.is_less_than(range.plan.cost.excess_over(line.to_cost(), rate))
        regret = report.safest.plan.cost.excess_over(line.to_cost(), rate)
        expect not report.safest.worst_regret.is_less_than(regret)
      }
    }
  }
}

// One answer's floor and fixed cost are off by these many halves, which may or may not be noticed.
type Position = Int where 0 <= it <= 9
data Slip { position: Position, floor: Small, fixed: Small }

fn Slip.apply(self, said: Said, position: Int) -> Said {
  if position != @position { return said }

  line = Line { ..said.line, fixed: said.line.fixed.plus(Number(@fixed, 2)) }
  Said { rate: said.rate, line, floor: said.floor.plus(Number(@floor, 2)) }
}

fn try_slips(world: World, setup: Setup, slips: [Slip; 2], step: Number? = none) {
  var request = Request { ..setup.request(world), step }
  for at, edit said in request.earlier { said = slips[0].apply(said, at) }
  _ = request.check((rate, count) => {
    slips[1].apply(setup.habits[count % setup.habits.size].answer(world.lines, rate), count)
  })
}

// Returns the rates that were asked, and the report. The solver's answer depends only on the rate.
fn run(
  world: World,
  setup: Setup,
  max_calls: Int,
  earlier: [Finding<Text>],
  step: Fraction? = none,
) -> (List<Fraction>, SurveyReport<Text>) {
  var asked = List<Fraction>()
  tolerance = Fraction(setup.tolerance, 2)
  report = survey(world.low.to_fraction(), world.high.to_fraction(), rate => {
    asked.push(rate)
    said =
      habit_for(rate, setup.habits).answer(world.lines, Number.from_fraction(rate)).to_finding()
    Estimate { plan: said.plan, floor: said.floor }
  }, tolerance, max_calls, earlier, step)

  (asked, report)
}

fn habit_for(rate: Fraction, habits: [Habit]) -> Habit {
  habits["{rate}".bytes.sum(byte => Int(byte)) % habits.size]
}

fn try_continuing(world: World, setup: Setup, more_calls: Int, step: Fraction? = none) {
  earlier = setup.request(world).earlier.map(said => said.to_finding())
  (first_asked, first) = run(world, setup, setup.max_calls, earlier, step)
  (then_asked, continued) = run(world, setup, more_calls, first.answers, step)
  (all_asked, whole) = run(world, setup, setup.max_calls + more_calls, earlier, step)
  expect first_asked + then_asked == all_asked and continued == whole
  expect then_asked.is_empty() == not first.is_cut_short
}

fn expect_same_as_explore(world: World, picks: [u8; 5]) {
  var habits = [Habit { is_best: true, pick: 0, slack: 0 }; 5]
  for at, pick in picks { habits[at].pick = pick }
  setup = Setup { tolerance: 0, max_calls: 2, earlier: [], habits }

  (asked, surveyed) = run(world, setup, Int.max_value(), [])
  explored = explore(world.low.to_fraction(), world.high.to_fraction(), rate => {
    habit_for(rate, setup.habits).answer(world.lines, Number.from_fraction(rate)).to_finding().plan
  })

  expect surveyed.answers.map(answer => answer.rate) == explored.answers.map(answer => answer.rate)
  expect surveyed.ranges.map(range => Range { low: range.low, high: range.high, plan: range.plan })
    == explored.ranges
  expect surveyed.safest == explored.safest
  expect surveyed.doubt == Fraction(0) and not surveyed.is_cut_short
  expect asked.size <= 2 * surveyed.ranges.size + 1
}

test "true floors get the brute-force answer" (
  costs: SmallLines,
  ends: (Small, Small),
  setup: Setup,
) {
  set_time_limit(120s)
  try_true_floors(small_world(costs, ends), setup)
}

test "true floors get the brute-force answer at a single rate" (
  costs: SmallLines,
  rate: Small,
  setup: Setup,
) {
  try_true_floors(small_world(costs, (rate, rate)), setup)
}

test "true floors get the brute-force answer for any fractions" (
  costs: AnyCosts,
  a: Quotient,
  b: Quotient,
  setup: Setup,
) {
  set_time_limit(120s)
  try_true_floors(any_world(costs, a, b), setup)
}

test "true floors get the brute-force answer in a crowded world" (crowd: Crowd, setup: Setup) {
  set_time_limit(120s)
  try_true_floors(crowd.world(), setup)
}

test "with a step, true floors get the brute-force answer" (
  costs: SmallLines,
  ends: (Small, Small),
  setup: Setup,
  step: (Share, Share),
) {
  set_time_limit(120s)
  try_true_floors(small_world(costs, ends), setup, Number(step.0, step.1))
}

test "with a step, true floors get the brute-force answer in a crowded world" (
  crowd: Crowd,
  setup: Setup,
  units: (Share, Share),
) {
  set_time_limit(120s)
  try_true_floors(crowd.world(), setup, step_for(crowd, units))
}

test "with no step, true floors get the brute-force answer where the rates are long" (
  crowd: Crowd,
  setup: Setup,
  unit: Share,
  reach: (Share, Share),
) {
  set_time_limit(120s)
  try_true_floors(squeezed_world(crowd, unit, reach), setup)
}

// This tries every multiple, and knows nothing of how a survey picks its questions.
test "with exact floors, a step hides no plan that saves more than the tolerance at a multiple" (
  bends: Bends,
  thirds: (Share, Share),
  setup: Setup,
  size: (Share, Share),
) {
  world = World(lopsided_lines(bends), Number(-thirds.0, 3), Number(thirds.1, 3))
  var exact = copy setup
  for edit habit in exact.habits { habit = Habit { ..habit, is_best: true, slack: 0 } }

  step = Fraction(size.0, size.1)
  (_, report) = run(world, exact, Int.max_value(), [], step)
  expect not report.is_cut_short
  for count in -48..=48 {
    rate = step.mul(Fraction(count))
    for range in report.ranges {
      if rate.is_less_than(range.low) or range.high.is_less_than(rate) { continue }
      least = least_cost(world.lines, Number.from_fraction(rate)).to_fraction()
      expect not Fraction(setup.tolerance, 2).is_less_than(range.plan.cost.at(rate).sub(least))
    }
  }
}

test "a broken floor is reported as soon as it shows, and only then" (
  crowd: Crowd,
  setup: Setup,
  slips: [Slip; 2],
) {
  set_time_limit(120s)
  try_slips(crowd.world(), setup, slips)
}

test "with a step, a broken floor is reported as soon as it shows, and only then" (
  crowd: Crowd,
  setup: Setup,
  slips: [Slip; 2],
  units: (Share, Share),
) {
  set_time_limit(120s)
  try_slips(crowd.world(), setup, slips, step_for(crowd, units))
}

test "continuing from a report's answers asks just what a larger limit would have" (
  crowd: Crowd,
  setup: Setup,
  more_calls: CallCount,
) {
  set_time_limit(120s)
  try_continuing(crowd.world(), setup, more_calls)
}

test "with a step, continuing asks just what a larger limit would have" (
  crowd: Crowd,
  setup: Setup,
  more_calls: CallCount,
  units: (Share, Share),
) {
  set_time_limit(120s)
  try_continuing(crowd.world(), setup, more_calls, step_for(crowd, units).to_fraction())
}

test "where the rates are long, continuing asks just what a larger limit would have" (
  crowd: Crowd,
  setup: Setup,
  more_calls: CallCount,
  unit: Share,
  reach: (Share, Share),
) {
  set_time_limit(120s)
  try_continuing(squeezed_world(crowd, unit, reach), setup, more_calls)
}

test "with exact floors, a survey asks and finds what explore does" (
  costs: SmallLines,
  ends: (Small, Small),
  picks: [u8; 5],
) {
  expect_same_as_explore(small_world(costs, ends), picks)
}

test "with exact floors, a survey asks and finds what explore does where plans meet in threes" (
  crowd: Crowd,
  picks: [u8; 5],
) {
  set_time_limit(120s)
  expect_same_as_explore(crowd.world(), picks)
}
