// Compares `explore` with its model, for optimizers that are right, wrong once or wrong often.
import ../helpers { Small }
import ./model/explore_model { check_search }
import ./model/line { Line, best_lines }
import ./model/number { Number }
import ./worlds { AnyCosts, Crowd, Quotient, SmallLines, World, any_line, any_world, whole_line }

// What the optimizer does on one call. A number picks one of the lines that fit.
type Reply =
  | best(u8)
  | any_plan(u8)
  | best_but_mispriced(Small)
  | best_but_tilted(Small)
  | made_up((Quotient, Quotient))

type Replies = List<Reply> where 1 <= it.size <= 12

fn Reply.line(self, lines: [Line], rate: Number) -> Line {
  best = best_lines(lines, rate)
  match self {
    :best(pick) => best[pick % best.size]
    :any_plan(pick) => lines[pick % lines.size]
    :best_but_mispriced(size) => Line { ..best[0], fixed: best[0].fixed.plus(tiny(size)) }
    :best_but_tilted(size) => Line { ..best[0], per_unit: best[0].per_unit.plus(tiny(size)) }
    :made_up(cost) => any_line(cost)
  }
}

// An error such as a solver in floats might make.
fn tiny(size: Int) -> Number { Number(size, Int.max_value()) }

// The seed decides which of the plans that tie the optimizer returns.
fn try_seeded_optimizer(lines: [Line], low: Number, high: Number, seed: Int) {
  has_report = check_search(low, high, lines, (rate, count) => {
    best = best_lines(lines, rate)
    best[(seed + count) % best.size]
  })

  expect has_report
}

fn try_correct_optimizer(world: World, picks: [u8]) {
  has_report = check_search(world.low, world.high, world.lines, (rate, count) => {
    Reply.best(picks[count % picks.size]).line(world.lines, rate)
  })

  expect has_report
}

type CallNumber = Int where 0 <= it <= 5
type CallCount = Int where 0 <= it <= 12

// It's right for its first calls, so that faults also come deep in a search. Then it goes round the
// replies for as long as it's asked.
fn try_faulty_optimizer(world: World, right_calls: CallCount, replies: Replies) {
  _ = check_search(world.low, world.high, [], (rate, count) => {
    reply = if count < right_calls { Reply.best(0) } else { replies[count % replies.size] }
    reply.line(world.lines, rate)
  })
}

test "a correct optimizer gets the brute-force answer" (
  costs: SmallLines,
  a: Small,
  b: Small,
  seed: u8,
) {
  lines = costs.map(cost => whole_line(cost.0, cost.1))
  try_seeded_optimizer(lines, Number(min(a, b)), Number(max(a, b)), seed)
}

test "a correct optimizer gets the brute-force answer for any subset of plans that meet in threes" {
  set_time_limit(120s)
  all = [(-6, 4), (-5, 3), (-4, 2), (-2, 1), (0, 0), (3, -1), (6, -2), (-6, 6)]
  for subset in 1..1 << all.size {
    var lines = List<Line>()
    for at, (fixed, per_unit) in all {
      if (subset >> at) % 2 == 1 { lines.push(whole_line(fixed, per_unit)) }
    }

    for seed in 0..3 {
      try_seeded_optimizer(lines, Number(0), Number(4), seed)
      try_seeded_optimizer(lines, Number(1), Number(3), seed)
    }
  }
}

test "a correct optimizer gets the brute-force answer for any fractions" (
  costs: AnyCosts,
  a: Quotient,
  b: Quotient,
  picks: [u8; 7],
) {
  try_correct_optimizer(any_world(costs, a, b), picks)
}

test "a correct optimizer gets the brute-force answer in a crowded world" (
  crowd: Crowd,
  picks: [u8; 7],
) {
  set_time_limit(120s)
  try_correct_optimizer(crowd.world(), picks)
}

test "a faulty optimizer is stopped at its first contradiction, and only then" (
  costs: SmallLines,
  wrong_call: CallNumber,
  wrong: (Small, Small),
) {
  lines = costs.map(cost => whole_line(cost.0, cost.1))
  _ = check_search(Number(-3), Number(3), [], (rate, count) => {
    if count == wrong_call { whole_line(wrong.0, wrong.1) } else { best_lines(lines, rate)[0] }
  })
}

test "an optimizer that's often wrong is stopped at its first contradiction, and only then" (
  costs: AnyCosts,
  a: Quotient,
  b: Quotient,
  replies: Replies,
) {
  try_faulty_optimizer(any_world(costs, a, b), 0, replies)
}

test "an optimizer that goes wrong late in a crowded world is stopped at its first contradiction" (
  crowd: Crowd,
  right_calls: CallCount,
  replies: Replies,
) {
  set_time_limit(120s)
  try_faulty_optimizer(crowd.world(), right_calls, replies)
}
