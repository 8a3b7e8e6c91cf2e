// Surveys with no step: what's asked, what's reported, and how one is continued.
import switchpoints { Estimate, Fraction }
import ./survey_runs { Setup, exact, exact_tangent, rail, rail_at_six, three_answers, usual_ranges }

test "a survey of just the ends is cut short, and says what it may have missed" {
  run = Setup { max_calls: 2 }.run(exact)
  expect run.asked == "1 6" and run.ranges() == "truck 1 to 20/7, barge 20/7 to 6"
  expect run.doubts() == "286/7 286/7" and run.result().is_cut_short
  expect run.safest() == "barge loses 65 at 1"
}

test "a survey that needs all of its calls isn't cut short" {
  run = Setup { max_calls: 5 }.run(exact)
  expect run.asked == "1 6 20/7 14/3 3/2" and run.ranges() == usual_ranges
  expect run.doubts() == "0 0 0" and not run.result().is_cut_short
  expect run.safest() == "rail loses 20 at 6"
}

test "a single rate takes one call" {
  run = Setup { low: Fraction(2), high: Fraction(2), max_calls: 1 }.run(exact)
  expect run.asked == "2" and run.ranges() == "rail 2 to 2" and run.doubts() == "0"
}

test "a doubt that's within the tolerance isn't asked about" {
  loose = Setup { tolerance: Fraction(380, 33) }.run(exact)
  expect loose.asked == "1 6 20/7" and loose.result().doubt == Fraction(380, 33)

  tighter = Setup { tolerance: Fraction(10) }.run(exact)
  expect tighter.asked == "1 6 20/7 14/3" and tighter.result().doubt == Fraction(95, 13)
  expect not loose.result().is_cut_short and not tighter.result().is_cut_short
}

test "a tolerance ends a search that always has a new plan" {
  run = Setup { low: Fraction(0), high: Fraction(8), tolerance: Fraction(1) }.run(exact_tangent)
  expect run.asked == "0 8 4 2 6 1 3 5 7" and not run.result().is_cut_short
  expect run.result().ranges.map(range => "{range.low}").join(" ")
    == "0 1/2 3/2 5/2 7/2 9/2 11/2 13/2 15/2"
  expect run.result().ranges.all(range => range.doubt == Fraction(1, 2))
  expect run.safest() == "4 loses 16 at 0"
}

test "the doubt draws on all floors, and not just the nearest" {
  run = Setup { max_calls: 3 }.run(rate => {
    if rate == Fraction(20, 7) {
      Estimate { plan: rail(), floor: Fraction(260, 7) }
    } else {
      exact(rate)
    }
  })

  expect run.ranges() == usual_ranges and run.doubts() == "11 52/3 52/3"
}

test "a plan that isn't the best leaves doubt, and no error" {
  run = Setup {}.run(rate => rail_at_six(rate, 128))
  expect run.asked == "1 6 3/2" and run.ranges() == "truck 1 to 3/2, rail 3/2 to 6"
  expect run.doubts() == "0 22" and not run.result().is_cut_short
  expect run.safest() == "rail loses 22 at 6"
}

test "a survey that was cut short can be continued from its answers" {
  first = Setup { max_calls: 3 }.run(exact)
  expect first.asked == "1 6 20/7" and first.ranges() == usual_ranges
  expect first.doubts() == "95/13 380/33 380/33" and first.result().is_cut_short

  again = Setup { max_calls: 0, earlier: three_answers() }.run(exact)
  expect again.asked == "" and again.report == first.report

  further = Setup { max_calls: 1, earlier: three_answers().reversed() }.run(exact)
  expect further.asked == "14/3" and further.doubts() == "95/13 95/13 0"
  expect further.result().is_cut_short and further.answered() == "1 20/7 14/3 6"
}

test "earlier answers count even outside the interval" {
  run = Setup { low: Fraction(2), high: Fraction(3), earlier: three_answers() }.run(rate => {
    best = exact(rate)
    Estimate { plan: best.plan, floor: best.floor.sub(Fraction(30)) }
  })

  expect run.asked == "2 3" and run.ranges() == "rail 2 to 3" and run.doubts() == "60/13"
  expect run.safest() == "rail loses 60/13 at 2" and run.answered() == "1 2 20/7 3 6"
}
