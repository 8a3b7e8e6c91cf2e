import ./helpers { Line, cheapest, cost }
import ./plan { Plan }

// The rates that a correct optimizer is asked about, in the order that it's asked.
fn questions(lines: [Line], low: Int, high: Int) -> Text {
  var asked = List<Text>()
  _ = gather_answers(Fraction(low), Fraction(high), rate => {
    asked.push("{rate}")
    cheapest(lines, rate)
  })

  asked.join(" ")
}

test "explore asks about the ends, and then where known plans tie" {
  expect questions([(10, 3), (17, 0)], 0, 10) == "0 10 7/3"
  expect questions([(0, 4), (3, 2), (12, 0)], 0, 10) == "0 10 3 3/2 9/2"
}

test "a plan that's best at both ends needs no more questions" {
  expect questions([(5, 1), (6, 1), (90, 0)], 0, 10) == "0 10"
}

test "a single rate is asked about once" { expect questions([(5, 1), (6, 0)], 4, 4) == "4" }

test "a tie at a rate that's been asked about isn't asked about again" {
  expect questions([(0, 2), (0, 1)], 0, 10) == "0 10"
  expect questions([(10, 0), (0, 1)], 0, 10) == "0 10"

  // The answer at 3 is best from 3 up, so it ties there with the plan that's found next.
  expect questions([(0, 6), (9, 1), (3, 3), (18, 0)], 0, 10) == "0 10 3 9/5 1 9"
}

// Searches from 0 to 10, with an optimizer that gives these answers in turn.
fn replay(script: [Line]) {
  var next = 0
  _ = gather_answers(Fraction(0), Fraction(10), _ => {
    next += 1
    Plan { details: next, cost: cost(script[next - 1]) }
  })
}

fn blame(rate: Int, answered: Line, better: Line, better_found_at: Int) -> OptimizerError {
  OptimizerError {
    rate: Fraction(rate),
    answered: cost(answered),
    better: cost(better),
    better_found_at: Fraction(better_found_at),
  }
}

fn error_from(script: [Line]) -> OptimizerError? {
  replay(script) catch error { return error }
  none
}

test "an answer that's worse than a known plan is an optimizer error" {
  expect error_from([(0, 1), (1, 1)]) == blame(10, (1, 1), (0, 1), 0)
  expect error_from([(0, 4), (12, 0), (7, 2)]) == blame(3, (7, 2), (0, 4), 0)
}

test "an earlier answer that a later plan beats is an optimizer error" {
  expect error_from([(1, 1), (0, 1)]) == blame(0, (1, 1), (0, 1), 10)
  expect error_from([(0, 4), (12, 0), (-1, 2)]) == blame(0, (0, 4), (-1, 2), 3)
  expect error_from([(0, 4), (12, 0), (15, -1)]) == blame(10, (12, 0), (15, -1), 3)
}

test "the error says what was answered, and what would have been better" {
  error = error_from([(0, 4), (12, 0), (7, 2)]) else panic("the third answer is wrong")
  expect "{error}"
    == "optimizer error: its plan for rate 3 costs 13, "
      + "but its plan for rate 0 would cost only 12 there"
}
