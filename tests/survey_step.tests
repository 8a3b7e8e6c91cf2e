// Surveys with a step: which multiple is asked about, and what's reported.
import switchpoints { Finding, Fraction }
import ./survey_runs {
  Setup, barge, best_of, cent, exact, exact_tangent, plan, rail, three_answers, usual_ranges,
}

test "with a step, the nearest multiple is asked about" {
  run = Setup { step: Fraction(1, 6) }.run(exact)
  expect run.asked == "1 6 17/6 14/3 3/2" and run.ranges() == usual_ranges
  expect run.doubts() == "0 0 0" and not run.result().is_cut_short
  expect run.safest() == "rail loses 20 at 6"
}

test "halfway between two multiples, the lower is asked about" {
  run = Setup { high: Fraction(2), step: Fraction(1, 5), tolerance: Fraction(2) }.run(exact)
  expect run.asked == "1 2 7/5" and run.ranges() == "truck 1 to 3/2, rail 3/2 to 2"
  expect run.doubts() == "5/3 5/3" and not run.result().is_cut_short
}

test "halfway between two negative multiples, the lower is asked about" {
  setup = Setup { low: Fraction(-5), high: Fraction(0), step: Fraction(1), tolerance: Fraction(3) }
  run = setup.run(exact_tangent)
  expect run.asked == "-5 0 -3 -2"
  expect run.ranges() == "-5 -5 to -4, -3 -4 to -5/2, -2 -5/2 to -1, 0 -1 to 0"
  expect run.doubts() == "2 2 2 2" and not run.result().is_cut_short
}

test "if the nearest multiple has an answer, the one on the other side is asked about" {
  run = Setup { step: cent, max_calls: each(6, 100) }.run(exact)
  expect run.asked == "1 6 143/50 467/100 3/2 233/50" and run.ranges() == usual_ranges
  expect run.doubts() == "0 1/30 1/30" and not run.result().is_cut_short
}

test "if the nearest multiple is outside the interval, the one on the other side is asked about" {
  run = Setup { low: Fraction(6, 5), high: Fraction(5, 2), step: Fraction(1) }.run(exact)
  expect run.asked == "6/5 5/2 2" and run.ranges() == "truck 6/5 to 3/2, rail 3/2 to 5/2"
  expect run.doubts() == "15/4 15/4" and not run.result().is_cut_short
}

test "if neither multiple can be asked, the rate is passed over and doesn't cut the search short" {
  setup = Setup { low: Fraction(6, 5), high: Fraction(9, 5), step: Fraction(1) }
  run = Setup { ..setup, max_calls: each(2, 100) }.run(exact)
  expect run.asked == "6/5 9/5" and run.doubts() == "3 3" and not run.result().is_cut_short
}

test "a rate with both multiples outside the interval is passed over, whichever is the nearer" {
  // Truck and barge meet at 20/7, which is nearest to 0 for one step and to 5 for the other.
  run = Setup { high: Fraction(49, 10), step: Fraction(each(10, 5)) }.run(exact)
  expect run.asked == "1 49/10" and run.ranges() == "truck 1 to 20/7, barge 20/7 to 49/10"
  expect Fraction(0).is_less_than(run.result().doubt) and not run.result().is_cut_short
}

test "the search goes on from a rate that's passed over to one with less doubt" {
  // The doubt at 14/3 is the greater, but both of its multiples have weak earlier answers.
  weak =
    [9, 10].map(halves => Finding { rate: Fraction(halves, 2), plan: rail(), floor: Fraction(0) })
  setup = Setup { step: Fraction(1, 2), earlier: three_answers() + weak }
  expect Setup { ..setup, step: none }.run(exact).asked == "14/3 3/2"
  expect Setup { ..setup, earlier: three_answers() + weak[..1] }.run(exact).asked == "5 3/2"
  expect setup.run(exact).asked == "3/2"
}

test "a rate that has an earlier answer isn't open, even if its multiple has none" {
  weak = Finding { rate: Fraction(20, 7), plan: barge(), floor: Fraction(0) }
  expect Setup { step: cent, earlier: [weak] }.run(exact).asked == "1 6"
}

test "the ends and the earlier answers needn't be multiples of the step" {
  run = Setup {
    low: Fraction(4, 3),
    high: Fraction(16, 3),
    step: Fraction(1, 4),
    tolerance: Fraction(3),
    earlier: [Finding { rate: Fraction(20, 7), plan: rail(), floor: Fraction(610, 7) }],
  }.run(exact)

  expect run.asked == "4/3 16/3 19/4"
  expect run.ranges() == "truck 4/3 to 3/2, rail 3/2 to 14/3, barge 14/3 to 16/3"
  expect run.doubts() == "95/32 95/32 190/159" and not run.result().is_cut_short
}

test "a single rate is asked about exactly whatever the step, and only once" {
  rate = Fraction(20, 7)
  setup = Setup { low: rate, high: rate, step: Fraction(1), max_calls: 1 }
  first = setup.run(exact)
  expect first.asked == "20/7" and first.ranges() == "rail 20/7 to 20/7"
  expect first.doubts() == "0" and not first.result().is_cut_short

  again = Setup { ..setup, max_calls: 0, earlier: first.result().answers }.run(exact)
  expect again.asked == "" and again.report == first.report
}

test "an answer is recorded for the rate that was really asked" {
  run = Setup { step: cent, max_calls: 3 }.run(exact)
  expect run.asked == "1 6 143/50" and run.ranges() == usual_ranges
  expect run.doubts() == "680/93 5420/471 5420/471" and run.result().is_cut_short
  expect run.result().answers[1]
    == Finding { rate: Fraction(286, 100), plan: rail(), floor: Fraction(872, 10) }
}

test "nothing in the report is rounded to the step" {
  run = Setup { step: cent, tolerance: Fraction(1) }.run(exact)
  expect run.asked == "1 6 143/50 467/100 3/2" and run.ranges() == usual_ranges
  expect run.doubts() == "0 271/5430 271/5430" and not run.result().is_cut_short
}

test "a step doesn't hide a plan when the ends' plans meet close to an end" {
  plans = [plan("taxi", 0, 1_000), plan("rent", 10, 40), plan("buy", 400, 0)]
  setup = Setup { low: Fraction(0), high: Fraction(10), step: Fraction(1) }
  run = setup.run(rate => best_of(plans, rate))
  expect run.asked == "0 10 1 9"
  expect run.ranges() == "taxi 0 to 1/96, rent 1/96 to 39/4, buy 39/4 to 10"
  expect run.doubts() == "475/48 475/48 15/2" and not run.result().is_cut_short
  expect run.safest() == "rent loses 10 at 0"

  ends = Setup { ..setup, max_calls: 2 }.run(rate => best_of(plans, rate))
  expect ends.asked == "0 10" and ends.result().doubt == Fraction(384)
  expect ends.result().is_cut_short
}

test "a step doesn't hide a plan at negative rates" {
  plans = [plan("taxi", 0, -1_000), plan("rent", 10, -40), plan("buy", 400, 0)]
  setup = Setup { low: Fraction(-10), high: Fraction(0), step: Fraction(1) }
  run = setup.run(rate => best_of(plans, rate))
  expect run.asked == "-10 0 -1 -9"
  expect run.ranges() == "buy -10 to -39/4, rent -39/4 to -1/96, taxi -1/96 to 0"
  expect run.doubts() == "15/2 475/48 475/48" and not run.result().is_cut_short
  expect run.safest() == "rent loses 10 at -10"
}

test "a survey is cut short while the other side's multiple is unasked, and can be continued" {
  first = Setup { step: cent, max_calls: 5 }.run(exact)
  expect first.asked == "1 6 143/50 467/100 3/2" and first.ranges() == usual_ranges
  expect first.doubts() == "0 271/5430 271/5430" and first.result().is_cut_short
  expect Setup { step: cent, earlier: first.result().answers }.run(exact).asked == "233/50"
}

test "continuing with no step clears the doubt that a step left" {
  first = Setup { step: Fraction(1) }.run(exact)
  expect first.asked == "1 6 3 5 2 4" and first.ranges() == usual_ranges
  expect first.doubts() == "5 5 10/3" and not first.result().is_cut_short

  rest = Setup { earlier: first.result().answers }.run(exact)
  expect rest.asked == "3/2 14/3" and rest.doubts() == "0 0 0" and not rest.result().is_cut_short
}
