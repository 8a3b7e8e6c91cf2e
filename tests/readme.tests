// Tries the ways round a limit that README.md gives.
import switchpoints { Estimate, Finding, Fraction }
import ./survey_runs { Setup, exact, exact_tangent, plan }

// README.md recommends this, and `read_step` below.
fn without_weak(answers: [Finding<Text>], max_gap: Fraction) -> List<Finding<Text>> {
  answers.filter(answer => {
    gap = answer.plan.cost.at(answer.rate).sub(answer.floor)
    not max_gap.is_less_than(gap)
  })
}

data UnreadableStep { text: Text }

fn read_step(text: Str) -> Fraction { Fraction.parse(text) else fail UnreadableStep { text } }

test "one weak answer can end a survey, which goes on if it's continued without that answer" {
  weak = Estimate { plan: plan("truck", 0, 40), floor: Fraction(0) }
  first = Setup {}.run(rate => if rate == Fraction(20, 7) { weak } else { exact(rate) })
  expect first.asked == "1 6 20/7" and first.result().doubt == Fraction(286, 7)
  expect not first.result().is_cut_short

  rest = Setup { earlier: without_weak(first.result().answers, Fraction(0)) }.run(exact)
  expect rest.asked == "20/7 14/3 3/2" and rest.doubts() == "0 0 0"
}

test "one weak floor can draw the calls to itself, until it's left out" {
  setup = Setup { low: Fraction(0), high: Fraction(8), max_calls: 6 }
  weak = Estimate { ..exact_tangent(Fraction(8)), floor: Fraction(-164) }
  first = setup.run(rate => if rate == Fraction(8) { weak } else { exact_tangent(rate) })
  expect first.asked == "0 8 4 6 7 15/2" and first.result().doubt == Fraction(100)

  earlier = without_weak(first.result().answers, Fraction(0))
  rest = Setup { ..setup, max_calls: 2, earlier }.run(exact_tangent)
  expect rest.asked == "8 2" and rest.result().doubt == Fraction(2)
  expect first.result().is_cut_short and rest.result().is_cut_short
}

test "a step that can't be read means no step, unless the caller checks it" {
  text = each("1e-2", "0.01\n")
  expect Setup { step: Fraction.parse(text), max_calls: 3 }.run(exact).asked == "1 6 20/7"
  expect read_step(text) fails UnreadableStep { .. }
  expect Setup { step: read_step("0.01"), max_calls: 3 }.run(exact).asked == "1 6 143/50"
}
