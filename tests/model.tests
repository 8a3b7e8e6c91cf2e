// Compares the package with brute force, on worlds that are small enough for ties to be common.
import ../helpers { Small }
import ./brute_force { Line, best_lines, check_search }
import ./number { Number }

type SmallLines = List<(Small, Small)> where 1 <= it.size <= 8

fn whole_line(fixed: Int, per_unit: Int) -> Line {
  Line { fixed: Number(fixed), per_unit: Number(per_unit) }
}

// The seed decides which of the plans that tie the optimizer returns.
fn try_correct_optimizer(lines: [Line], low: Number, high: Number, seed: Int) {
  has_report = check_search(low, high, lines, (rate, count) => {
    best = best_lines(lines, rate)
    best[(seed + count) % best.size]
  })

  expect has_report
}

test "a correct optimizer gets the brute-force answer" (
  costs: SmallLines,
  a: Small,
  b: Small,
  seed: u8,
) {
  lines = costs.map(cost => whole_line(cost.0, cost.1))
  try_correct_optimizer(lines, Number(min(a, b)), Number(max(a, b)), seed)
}

test "so does one with any subset of plans that meet in threes" {
  set_time_limit(120s)
  all = [(-6, 4), (-5, 3), (-4, 2), (-2, 1), (0, 0), (3, -1), (6, -2), (-6, 6)]
  for subset in 1..1 << all.size {
    var lines = List<Line>()
    for at, (fixed, per_unit) in all {
      if (subset >> at) % 2 == 1 { lines.push(whole_line(fixed, per_unit)) }
    }

    for seed in 0..3 {
      try_correct_optimizer(lines, Number(0), Number(4), seed)
      try_correct_optimizer(lines, Number(1), Number(3), seed)
    }
  }
}

type CallNumber = Int where 0 <= it <= 5

test "a faulty optimizer is stopped at its first contradiction, and only then" (
  costs: SmallLines,
  wrong_call: CallNumber,
  wrong: (Small, Small),
) {
  lines = costs.map(cost => whole_line(cost.0, cost.1))
  _ = check_search(Number(-3), Number(3), [], (rate, count) => {
    if count == wrong_call { whole_line(wrong.0, wrong.1) } else { best_lines(lines, rate)[0] }
  })
}
