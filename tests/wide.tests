// Compares the package with brute force on fractions of any size, and on optimizers that go wrong
// often and in several ways.
import ../helpers { Small }
import ./brute_force { Line, best_lines, check_search }
import ./number { Number }

type Positive = Int where it > 0
pub data Quotient { top: Int, bottom: Positive }

pub fn Quotient.number(self) -> Number { Number(@top, @bottom) }

pub type AnyCosts = List<(Quotient, Quotient)> where 1 <= it.size <= 8

pub data World { lines: List<Line>, low: Number, high: Number }

pub fn World.new(lines: [Line], a: Number, b: Number) -> World {
  if a.is_below(b) { World { lines, low: a, high: b } } else { World { lines, low: b, high: a } }
}

pub fn any_line(cost: (Quotient, Quotient)) -> Line {
  Line { fixed: cost.0.number(), per_unit: cost.1.number() }
}

// Costs that are drawn freely seldom tie, and few of them are ever best. So a crowded world starts
// from lines that are each best somewhere and often meet in threes, and then changes its units.
pub data Crowd {
  is_left_out: [Bool; 13],
  ends: (Small, Small),
  rate_unit: (Positive, Positive),
  rate_origin: Quotient,
  shared_cost: (Quotient, Quotient),
}

pub fn Crowd.world(self) -> World {
  unit = Number(@rate_unit.0, @rate_unit.1)
  origin = @rate_origin.number()
  common = any_line(@shared_cost)

  // Line k is best at k units from the origin. If k is odd, its two neighbors tie with it there.
  var lines = List<Line>()
  for k in -6..=6 {
    if k != 0 and @is_left_out[k + 6] { continue }
    per_unit = Number(-2 * k).over(unit)
    fixed = Number(k * k + k.floor_mod(2)).minus(per_unit.times(origin))
    lines.push(Line { fixed: fixed.plus(common.fixed), per_unit: per_unit.plus(common.per_unit) })
  }

  low = origin.plus(unit.times(Number(@ends.0 - 6)))
  high = origin.plus(unit.times(Number(@ends.1 + 6)))
  World { lines, low, high }
}

// What the optimizer does on one call. A number picks one of the lines that fit.
type Reply =
  | best(u8)
  | any_plan(u8)
  | best_but_mispriced(Small)
  | best_but_tilted(Small)
  | made_up((Quotient, Quotient))

type Replies = List<Reply> where 1 <= it.size <= 12

fn Reply.line(self, lines: [Line], rate: Number) -> Line {
  best = best_lines(lines, rate)
  match self {
    :best(pick) => best[pick % best.size]
    :any_plan(pick) => lines[pick % lines.size]
    :best_but_mispriced(size) => Line { ..best[0], fixed: best[0].fixed.plus(tiny(size)) }
    :best_but_tilted(size) => Line { ..best[0], per_unit: best[0].per_unit.plus(tiny(size)) }
    :made_up(cost) => any_line(cost)
  }
}

// An error such as a solver in floats might make.
fn tiny(size: Int) -> Number { Number(size, Int.max_value()) }

fn try_correct_optimizer(world: World, picks: [u8]) {
  has_report = check_search(world.low, world.high, world.lines, (rate, count) => {
    Reply.best(picks[count % picks.size]).line(world.lines, rate)
  })

  expect has_report
}

type CallCount = Int where 0 <= it <= 12

// It's right for its first calls, so that faults also come deep in a search. Then it goes round the
// replies for as long as it's asked.
fn try_faulty_optimizer(world: World, right_calls: CallCount, replies: Replies) {
  _ = check_search(world.low, world.high, [], (rate, count) => {
    reply = if count < right_calls { Reply.best(0) } else { replies[count % replies.size] }
    reply.line(world.lines, rate)
  })
}

test "a correct optimizer gets the brute-force answer for any fractions" (
  costs: AnyCosts,
  a: Quotient,
  b: Quotient,
  picks: [u8; 7],
) {
  try_correct_optimizer(World(costs.map(any_line), a.number(), b.number()), picks)
}

test "a correct optimizer gets the brute-force answer in a crowded world" (
  crowd: Crowd,
  picks: [u8; 7],
) {
  set_time_limit(120s)
  try_correct_optimizer(crowd.world(), picks)
}

test "an optimizer that's often wrong is stopped at its first contradiction, and only then" (
  costs: AnyCosts,
  a: Quotient,
  b: Quotient,
  replies: Replies,
) {
  try_faulty_optimizer(World(costs.map(any_line), a.number(), b.number()), 0, replies)
}

test "so is one that goes wrong late in a crowded world" (
  crowd: Crowd,
  right_calls: CallCount,
  replies: Replies,
) {
  set_time_limit(120s)
  try_faulty_optimizer(crowd.world(), right_calls, replies)
}
