import switchpoints { Estimate }
import ../tests/survey_runs { Setup, exact, exact_tangent, plan }

test "one weak answer can end a survey, which goes on if it's continued without that answer" {
  weak = Estimate { plan: plan("truck", 0, 40), floor: Fraction(0) }
  first = Setup {}.run(rate => if rate == Fraction(20, 7) { weak } else { exact(rate) })
  expect first.asked == "1 6 20/7" and first.result().doubt == Fraction(286, 7)
  expect not first.result().is_cut_short

  rest = Setup { earlier: without_weak(first.result().answers, Fraction(0)) }.run(exact)
  expect rest.asked == "20/7 14/3 3/2" and rest.doubts() == "0 0 0"
}

test "one weak floor can draw the calls to itself, until it's left out" {
  setup = Setup { low: Fraction(0), high: Fraction(8), max_calls: 6 }
  weak = Estimate { ..exact_tangent(Fraction(8)), floor: Fraction(-164) }
  first = setup.run(rate => if rate == Fraction(8) { weak } else { exact_tangent(rate) })
  expect first.asked == "0 8 4 6 7 15/2" and first.result().doubt == Fraction(100)

  earlier = without_weak(first.result().answers, Fraction(0))
  rest = Setup { ..setup, max_calls: 2, earlier }.run(exact_tangent)
  expect rest.asked == "8 2" and rest.result().doubt == Fraction(2)
  expect first.result().is_cut_short and rest.result().is_cut_short
}
