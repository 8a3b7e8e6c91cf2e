import ../tests/survey_runs { Setup, exact }

test "a step that can't be read means no step, unless the caller checks it" {
  text = each("1e-2", "0.01\n")
  expect Setup { step: Fraction.parse(text), max_calls: 3 }.run(exact).asked == "1 6 20/7"
  expect read_step(text) fails UnreadableStep { .. }
  expect Setup { step: read_step("0.01"), max_calls: 3 }.run(exact).asked == "1 6 143/50"
}
