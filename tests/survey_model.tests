// Compares surveys with brute force, for solvers that stop short of the best or break their floors.
import ./brute_force { Line, best_lines, least_cost }
import ./number { Number }
import ./survey_brute_force { Request, Said }
import ./wide { AnyCosts, Crowd, Quotient, World, any_line }

type Small = Int where -6 <= it <= 6
type Few = Int where 0 <= it <= 3

// What the solver does on one call. It returns a plan that's best or any plan, and a floor that's
// `slack` below the best cost. A number picks one of the plans that fit.
pub data Habit { is_best: Bool, pick: u8, slack: Few }

pub fn Habit.answer(self, lines: [Line], rate: Number) -> Said {
  choices = if @is_best { best_lines(lines, rate) } else { copy lines }
  floor = least_cost(lines, rate).minus(Number(@slack * @slack))
  Said { rate, line: choices[@pick % choices.size], floor }
}

type Steps = Int where -2 <= it <= 8
type EarlierAnswers = List<(Steps, Habit)> where it.size <= 4
type CallCount = Int where 2 <= it <= 10

// An earlier answer's rate is so many sixths of the way across the interval, so it may be at an end
// or outside. If the interval is a single rate, it's so many units away.
pub data Setup { tolerance: Few, max_calls: CallCount, earlier: EarlierAnswers, habits: [Habit; 5] }

pub fn Setup.request(self, world: World) -> Request {
  World { lines, low, high } = world
  step = if low.is_below(high) { high.minus(low).over(Number(6)) } else { Number(1) }
  var earlier = List<Said>()
  for (steps, habit) in @earlier {
    rate = Number.from_fraction(low.plus(step.times(Number(steps))).to_fraction())
    if not earlier.any(said => said.rate.equals(rate)) { earlier.push(habit.answer(lines, rate)) }
  }

  Request { low, high, tolerance: Number(@tolerance, 2), max_calls: @max_calls, earlier }
}

// The floors are true, so it isn't blamed, and no plan in the world saves more than is stated.
fn try_true_floors(world: World, setup: Setup) {
  outcome = setup.request(world).check((rate, count) => {
    setup.habits[count % setup.habits.size].answer(world.lines, rate)
  })

  report = outcome else panic("true floors were blamed")
  for line in world.lines {
    for range in report.ranges {
      for rate in [range.low, range.high] {
        expect not range.doubt.is_less_than(range.plan.cost.excess_over(line.to_cost(), rate))
        regret = report.safest.plan.cost.excess_over(line.to_cost(), rate)
        expect not report.safest.worst_regret.is_less_than(regret)
      }
    }
  }
}

pub type SmallLines = List<(Small, Small)> where 1 <= it.size <= 8

pub fn small_world(costs: SmallLines, ends: (Small, Small)) -> World {
  lines = costs.map(cost => Line { fixed: Number(cost.0), per_unit: Number(cost.1) })
  World(lines, Number(ends.0), Number(ends.1))
}

test "true floors get the brute-force answer" (
  costs: SmallLines,
  ends: (Small, Small),
  setup: Setup,
) {
  set_time_limit(120s)
  try_true_floors(small_world(costs, ends), setup)
}

test "so they do at a single rate" (costs: SmallLines, rate: Small, setup: Setup) {
  try_true_floors(small_world(costs, (rate, rate)), setup)
}

test "so they do for any fractions" (costs: AnyCosts, a: Quotient, b: Quotient, setup: Setup) {
  set_time_limit(120s)
  try_true_floors(World(costs.map(any_line), a.number(), b.number()), setup)
}

test "so they do in a crowded world" (crowd: Crowd, setup: Setup) {
  set_time_limit(120s)
  try_true_floors(crowd.world(), setup)
}

// One answer's floor and fixed cost are off by these many halves, which may or may not be noticed.
type Position = Int where 0 <= it <= 9
data Slip { position: Position, floor: Small, fixed: Small }

fn Slip.apply(self, said: Said, position: Int) -> Said {
  if position != @position { return said }

  line = Line { ..said.line, fixed: said.line.fixed.plus(Number(@fixed, 2)) }
  Said { rate: said.rate, line, floor: said.floor.plus(Number(@floor, 2)) }
}

test "a broken floor is reported as soon as it shows, and only then" (
  crowd: Crowd,
  setup: Setup,
  slips: [Slip; 2],
) {
  set_time_limit(120s)
  world = crowd.world()
  var request = setup.request(world)
  for at, edit said in request.earlier { said = slips[0].apply(said, at) }
  _ = request.check((rate, count) => {
    slips[1].apply(setup.habits[count % setup.habits.size].answer(world.lines, rate), count)
  })
}
