// Lemmas on why the two envelopes stand for all the answers.
part of knowledge

proof fn neighbors_split_all<T: Owned>(answers: [Finding<T>], at: Int, rate: Fraction) {
  require are_in_order(answers), 0 <= at <= answers.size
  require at == 0 or not rate.is_at_most(answers[at - 1].rate)
  require at == answers.size or rate.is_at_most(answers[at].rate)
  claim splits_at(answers, at, rate)
  claim every i in at + 1..answers.size { not answers[i].rate.is_at_most(rate) }
  claim if at < answers.size and answers[at].rate != rate { not answers[at].rate.is_at_most(rate) }

  if at < answers.size { fraction.equality_is_by_value(answers[at].rate, rate) }
}

proof fn insertion_is_in_order<T: Owned>(
  before: [Finding<T>],
  after: [Finding<T>],
  at: Int,
  added: Finding<T>,
) {
  require are_in_order(before), splits_at(before, at, added.rate)
  require every i in at..before.size { not before[i].rate.is_at_most(added.rate) }
  require after.size == before.size + 1, identical(after[at], added)
  require every i in 0..at { identical(after[i], before[i]) }
  require every i in at..before.size { identical(after[i + 1], before[i]) }
  claim are_in_order(after)
  claim is_extension(after, before, added)
}

proof fn extension_is_consistent<T: Owned>(
  before: [Finding<T>],
  after: [Finding<T>],
  added: Finding<T>,
) {
  require are_consistent(before), agrees_with(added, before), is_extension(after, before, added)
  claim are_consistent(after)
}

spec fn has_gained(before: Envelope, after: Envelope, line: Cost, found_at: Fraction) -> Bool {
  accounts_for(after.pieces, line)
    and (every other: Cost {
      if accounts_for(before.pieces, other) { accounts_for(after.pieces, other) }
    })
    and every piece in after.pieces {
      (piece.line == line and piece.found_at == found_at)
        or any kept in before.pieces { piece.line == kept.line and piece.found_at == kept.found_at }
    }
}

proof fn plans_are_still_held<T: Owned>(
  old_plans: Envelope,
  plans: Envelope,
  before: [Finding<T>],
  after: [Finding<T>],
  added: Finding<T>,
) {
  require holds_plans(old_plans, before), is_extension(after, before, added)
  require has_gained(old_plans, plans, added.plan.cost, added.rate)
  claim holds_plans(plans, after)
}

proof fn floors_are_still_held<T: Owned>(
  old_floors: Envelope,
  floors: Envelope,
  before: [Finding<T>],
  after: [Finding<T>],
  added: Finding<T>,
  line: Cost,
) {
  require holds_floors(old_floors, before), is_extension(after, before, added)
  require added.has_floor_line(line), has_gained(old_floors, floors, line, added.rate)
  claim holds_floors(floors, after)
}

proof fn cheapest_plan_decides<T: Owned>(
  knowledge: Knowledge<T>,
  cheapest: Cost,
  answer: Finding<T>,
) {
  require knowledge.plans.is_lowest(cheapest, answer.rate), answer.allows(cheapest)
  claim every other in knowledge.answers { answer.allows(other.plan.cost) } by {
    survey_answer.dearer_plan_is_allowed(answer, cheapest, other.plan.cost)
  }
}

proof fn tightest_floor_decides<T: Owned>(
  knowledge: Knowledge<T>,
  tightest: Finding<T>,
  line: Cost,
  plan: Cost,
) {
  require tightest.has_floor_line(line), knowledge.floors.is_lowest(line, plan.per_unit)
  require tightest.allows(plan)
  claim is_possible(plan, knowledge.answers)

  prove every answer in knowledge.answers { answer.allows(plan) } by {
    prove every other: Cost {
      if answer.has_floor_line(other) and accounts_for(knowledge.floors.pieces, other) {
        answer.allows(plan)
      }
    } by {
      survey_answer.lower_line_is_tighter(tightest, line, answer, other, plan)
    }
  }
}

// The floors' lines have the answers' rates as their slopes.
proof fn floors_surround<T: Owned>(knowledge: Knowledge<T>, rate: Fraction) {
  spec pieces = knowledge.floors.pieces

  require surround(knowledge.answers, rate)

  claim pieces.size > 0
    and rate.is_at_most(pieces[0].line.per_unit)
    and pieces[pieces.size - 1].line.per_unit.is_at_most(rate)

  prove every answer in knowledge.answers {
    pieces.size > 0
      and answer.rate.is_between(pieces[pieces.size - 1].line.per_unit, pieces[0].line.per_unit)
  }
}

// A plan that's on a floor's line costs just that floor, so no possible plan is cheaper there.
proof fn one_floor_holds_it_up<T: Owned>(knowledge: Knowledge<T>, best: Cost, at: Int) {
  spec pieces = knowledge.floors.pieces

  require spans(pieces, at, best.per_unit)
  require pieces[at].line.value_at(best.per_unit).is_same_as(best.fixed.value().negated())

  claim is_cheapest_possible(best, pieces[at].line.per_unit, knowledge.answers)

  line = pieces[at].line
  envelope.piece_is_lowest(knowledge.floors, at, best.per_unit)
  prove every answer in knowledge.answers {
    if answer.has_floor_line(line) { is_cheapest_possible(best, line.per_unit, knowledge.answers) }
  } by {
    survey_answer.line_decides(answer, line, best)
    tightest_floor_decides(knowledge, answer, line, best)
    prove every rival: Cost {
      if answer.allows(rival) { best.is_at_most(rival, answer.rate) }
    }
  }
}

// No possible plan is cheaper at either floor's rate, and so none is between them.
proof fn two_floors_hold_it_up<T: Owned>(
  knowledge: Knowledge<T>,
  best: Cost,
  height: Fraction,
  above: Int,
  below: Int,
  rate: Fraction,
) {
  spec pieces = knowledge.floors.pieces

  require spans(pieces, above, best.per_unit), spans(pieces, below, best.per_unit)
  require pieces[above].line.ties(pieces[below].line, best.per_unit)
  require rate.is_between(pieces[below].line.per_unit, pieces[above].line.per_unit)
  require height.value().is_same_as(pieces[below].line.value_at(best.per_unit))
  require height.value().is_same_as(best.fixed.value().negated())

  claim is_cheapest_possible(best, rate, knowledge.answers)

  (low, high) = (pieces[below].line, pieces[above].line)
  one_floor_holds_it_up(knowledge, best, below)
  one_floor_holds_it_up(knowledge, best, above)
  prove every rival: Cost {
    if is_possible(rival, knowledge.answers) { best.is_at_most(rival, rate) }
  } by {
    cost.ends_decide_the_middle(best, rival, low.per_unit, rate, high.per_unit)
  }
}

pub proof fn piece_is_cheapest<T: Owned>(knowledge: Knowledge<T>, at: Int, rate: Fraction) {
  require spans(knowledge.plans.pieces, at, rate)
  claim is_cheapest_found(knowledge.plans.pieces[at].line, rate, knowledge.answers)

  envelope.piece_is_lowest(knowledge.plans, at, rate)
}

pub proof fn ranges_meet_at_corners<T: Owned>(knowledge: Knowledge<T>, rate: Fraction) {
  spec pieces = knowledge.plans.pieces
  spec answers = knowledge.answers

  claim ranges_meet(rate, answers) == has_corner(pieces, rate)

  prove every at in 0..pieces.size {
    if pieces[at].start == rate { ranges_meet(rate, answers) }
  } by {
    piece_is_cheapest(knowledge, at - 1, rate)
    piece_is_cheapest(knowledge, at, rate)
  }

  prove every a: Cost {
    every b: Cost {
      if is_cheapest_found(a, rate, answers)
          and is_cheapest_found(b, rate, answers)
          and not has_corner(pieces, rate) {
        a.is_parallel_to(b)
      }
    }
  } by {
    envelope.only_corners_are_touched(knowledge.plans, a, b, rate)
  }
}
