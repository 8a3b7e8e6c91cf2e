test "a rate is rounded to the nearest multiple" {
  expect nearest_multiple(Fraction(20, 7), Fraction(1, 100)) == Fraction(286, 100)
  expect nearest_multiple(Fraction(-20, 7), Fraction(1, 6)) == Fraction(-17, 6)
  expect nearest_multiple(Fraction(4), Fraction(7, 3)) == Fraction(14, 3)
  expect nearest_multiple(Fraction(14, 3), Fraction(7, 3)) == Fraction(14, 3)
  expect nearest_multiple(Fraction(-4), Fraction(10)) == Fraction(0)
}

test "a rate that's halfway between two multiples is rounded to the lower" {
  lower = each(-3..=3)
  expect nearest_multiple(Fraction(2 * lower + 1, 10), Fraction(1, 5)) == Fraction(lower, 5)
}

test "a rate may be more steps from zero than an Int can count" {
  huge = Fraction(Int.max_value())
  step = Fraction(1, Int.max_value())
  expect nearest_multiple(huge.add(step.mul(Fraction(1, 2))), step) == huge
  expect nearest_multiple(huge.add(step.mul(Fraction(2, 3))), step) == huge.add(step)
}

fn settings_with(tolerance: Int, step: Fraction? = none) -> Settings {
  Settings { low: Fraction(0), high: Fraction(6), tolerance: Fraction(tolerance), step }
}

test "a rate only has stand-ins if there's a step, or it's long and there's a tolerance" {
  (short, long) = (Fraction(20, 7), Fraction(1, 3 * max_denominator))
  expect stand_ins_for(short, settings_with(each(0, 1))) is none
  expect stand_ins_for(long, settings_with(0)) is none
  expect stand_ins_for(short, settings_with(0, step: Fraction(1)))
    == StandIns { nearest: Fraction(3), other_side: Fraction(2) }
  expect stand_ins_for(long, settings_with(1))
    == StandIns { nearest: Fraction(0), other_side: Fraction(1, max_denominator) }
}

test "a rate that's already a multiple has no stand-ins" {
  expect stand_ins_for(Fraction(14, 3), settings_with(0, step: Fraction(1, 6))) is none
}
