// What a survey knows so far: answers that break no floor, and what follows from them.

part proofs/knowledge

import ./cost { Cost }
import ./doubt { is_cheapest_found, is_cheapest_possible, is_doubt, ranges_meet }
import ./envelope { Envelope, accounts_for, has_corner, spans }
import ./fraction { Fraction }
import ./ratio
import ./survey_answer {
  BrokenFloor, Finding, are_consistent, are_in_order, is_among, is_answered, is_possible,
}

pub type Knowledge<T: Owned> {
  pub readonly answers: List<Finding<T>>,
  // Of the plans' costs.
  pub readonly plans: Envelope,
  // Of each answer's `floor_line`.
  floors: Envelope,
}
  claim are_in_order(@answers)
  claim are_consistent(@answers)
  claim holds_plans(@plans, @answers)
  claim holds_floors(@floors, @answers)

pub fn Knowledge.new() -> Knowledge<T> {
  claim result.answers.size == 0

  Knowledge { answers: [], plans: Envelope(), floors: Envelope() }
}

pub fn Knowledge.has_answer(self, rate: Fraction) -> Bool {
  claim result == is_answered(rate, @answers)

  @answers.get(@count_below(rate))?.rate == rate
}

// Returns the corners that the plan makes with the others.
pub fn Knowledge.add(edit self, take answer: Finding<T>) -> List<Fraction> fails BrokenFloor {
  proved require not is_answered(answer.rate, @answers)
  claim if succeeds { is_extension(@answers, old @answers, old answer) }
  claim if fails BrokenFloor(error) { shows_clash(error, old @answers, old answer) }
  claim if succeeds {
    every rate: Fraction {
      if has_corner(@plans.pieces, rate) { result.has(rate) or has_corner(old @plans.pieces, rate) }
    }
  }

  @check(answer)
  at = @count_below(answer.rate)
  line = answer.floor_line()
  spec before = self
  spec added = answer
  corners = @plans.add(answer.plan.cost, answer.rate)
  _ = @floors.add(line, answer.rate)
  @answers.insert(at, answer)
  proof insertion_is_in_order(before.answers, @answers, at, added)
  proof extension_is_consistent(before.answers, @answers, added)
  proof plans_are_still_held(before.plans, @plans, before.answers, @answers, added)
  proof floors_are_still_held(before.floors, @floors, before.answers, @answers, added, line)
  corners
}

// Only the cheapest plan at the answer's rate has to be checked against its floor, and only the
// tightest floor against its plan.
fn Knowledge.check(self, answer: Finding<T>) fails BrokenFloor {
  claim if succeeds { agrees_with(answer, @answers) }
  claim if fails BrokenFloor(error) { shows_clash(error, @answers, answer) }

  answer.check_against(answer)
  if @plans.lowest_at(answer.rate) is some(cheapest) {
    answer.check_against(@answer_for(cheapest.found_at))
    proof cheapest_plan_decides(self, cheapest.line, answer)
  }

  if @floors.lowest_at(answer.plan.cost.per_unit) is some(tightest) {
    promise = @answer_for(tightest.found_at)
    promise.check_against(answer)
    proof tightest_floor_decides(self, promise, tightest.line, answer.plan.cost)
  }
}

// Returns the most that a possible plan could save at the rate, against the cheapest that was
// found.
pub fn Knowledge.doubt_at(self, rate: Fraction) -> Fraction {
  proved require surround(@answers, rate)
  claim is_doubt(result, rate, @answers)

  cheapest = @plans.lowest_at(rate) else panic("there's an answer")
  best = @cheapest_possible(rate)
  most = cheapest.line.excess_over(best, rate)
  proof doubt.excess_is_doubt(cheapest.line, best, most, rate, @answers)
  most
}

// Returns the cost of a plan that breaks no floor, and is as cheap at the rate as such a plan can
// be. It rests on one floor on each side of the rate, and those needn't be the nearest. Its
// per-unit cost is where their lines meet. If there's only one floor, any per-unit cost will do.
pub fn Knowledge.cheapest_possible(self, rate: Fraction) -> Cost {
  proved require surround(@answers, rate)
  claim is_cheapest_possible(result, rate, @answers)

  at = @floors.count_steeper(rate)
  proof floors_surround(self, rate)
  per_unit = @floors.pieces.get(max(at, 1))?.start else Fraction(0)
  height = @floors.pieces[at].line.at(per_unit)
  best = Cost { fixed: Fraction(0).sub(height), per_unit }
  proof two_floors_hold_it_up(self, best, height, max(at - 1, 0), at, rate)
  best
}

pub fn Knowledge.answer_for(self, rate: Fraction) -> read Finding<T> {
  proved require is_answered(rate, @answers)
  claim result.rate == rate and is_among(result, @answers)
  claim every answer in @answers {
    if answer.rate == rate { identical(answer, result) }
  }

  @answers[@count_below(rate)]
}

fn Knowledge.count_below(self, rate: Fraction) -> Int {
  claim splits_at(@answers, result, rate)
  claim every i in 0..@answers.size {
    if @answers[i].rate == rate { i == result }
  }

  claim if not is_answered(rate, @answers) {
    every i in result..@answers.size { not @answers[i].rate.is_at_most(rate) }
  }

  var count = 0, most = @answers.size
  while count < most {
    invariant 0 <= count <= most <= @answers.size
    invariant count == 0 or not rate.is_at_most(@answers[count - 1].rate)
    invariant most == @answers.size or rate.is_at_most(@answers[most].rate)

    middle = (count + most) / 2
    if @answers[middle].rate.is_less_than(rate) { count = middle + 1 } else { most = middle }
  }

  proof neighbors_split_all(@answers, count, rate)
  count
}

// The claims are written in these terms, which are never compiled.

// There's an answer for this rate or a lower one, and for this rate or a higher one.
pub spec fn surround<T: Owned>(answers: [Finding<T>], rate: Fraction) -> Bool {
  (any answer in answers { answer.rate.is_at_most(rate) })
    and any answer in answers { rate.is_at_most(answer.rate) }
}

// Every answer's plan was added to the envelope, and nothing else was.
pub spec fn holds_plans<T: Owned>(plans: Envelope, answers: [Finding<T>]) -> Bool {
  (every answer in answers { accounts_for(plans.pieces, answer.plan.cost) })
    and every piece in plans.pieces { is_plan_of(piece.line, piece.found_at, answers) }
}

pub spec fn is_plan_of<T: Owned>(line: Cost, rate: Fraction, answers: [Finding<T>]) -> Bool {
  any answer in answers { answer.rate == rate and answer.plan.cost == line }
}

// Every answer's floor was added to the envelope, and nothing else was.
spec fn holds_floors<T: Owned>(floors: Envelope, answers: [Finding<T>]) -> Bool {
  (every answer in answers { accounts_for_floor(floors, answer) })
    and every piece in floors.pieces { is_floor_of(piece.line, piece.found_at, answers) }
}

spec fn accounts_for_floor<T: Owned>(floors: Envelope, answer: Finding<T>) -> Bool {
  any line: Cost {
    answer.has_floor_line(line) and accounts_for(floors.pieces, line)
  }
}

spec fn is_floor_of<T: Owned>(line: Cost, rate: Fraction, answers: [Finding<T>]) -> Bool {
  any answer in answers { answer.rate == rate and answer.has_floor_line(line) }
}

// The answers before this position are for lower rates, and the rest aren't.
spec fn splits_at<T: Owned>(answers: [Finding<T>], at: Int, rate: Fraction) -> Bool {
  0 <= at <= answers.size
    and every i in 0..answers.size { rate.is_at_most(answers[i].rate) == (i >= at) }
}

spec fn agrees_with<T: Owned>(answer: Finding<T>, others: [Finding<T>]) -> Bool {
  answer.allows(answer.plan.cost)
    and is_possible(answer.plan.cost, others)
    and every other in others { answer.allows(other.plan.cost) }
}

// The answer's plan breaks its own floor or one of the others', or one of their plans breaks its.
pub spec fn shows_clash<T: Owned>(
  error: BrokenFloor,
  others: [Finding<T>],
  answer: Finding<T>,
) -> Bool {
  error.blames(answer, answer)
    or any other in others { error.blames(answer, other) or error.blames(other, answer) }
}

// These are the answers from before, and the one that was added.
pub spec fn is_extension<T: Owned>(
  after: [Finding<T>],
  before: [Finding<T>],
  added: Finding<T>,
) -> Bool {
  after.size == before.size + 1
    and is_among(added, after)
    and (every answer in before { is_among(answer, after) })
    and every answer in after { identical(answer, added) or is_among(answer, before) }
}
