// Lemmas on why the two envelopes stand for all the answers.
part of findings

proof fn neighbors_split_all<T: Owned>(answers: [Finding<T>], at: Int, rate: Fraction) {
  require are_in_order(answers), 0 <= at <= answers.size
  require at == 0 or not rate.is_at_most(answers[at - 1].rate)
  require at == answers.size or rate.is_at_most(answers[at].rate)
  claim splits_at(answers, at, rate)
  claim every i in at + 1..answers.size { not answers[i].rate.is_at_most(rate) }
  claim if at < answers.size and answers[at].rate != rate { not answers[at].rate.is_at_most(rate) }

  if at < answers.size { fraction.equality_is_by_value(answers[at].rate, rate) }
}

proof fn insertion_is_in_order<T: Owned>(
  before: [Finding<T>],
  after: [Finding<T>],
  at: Int,
  added: Finding<T>,
) {
  require are_in_order(before), splits_at(before, at, added.rate)
  require every i in at..before.size { not before[i].rate.is_at_most(added.rate) }
  require after.size == before.size + 1, identical(after[at], added)
  require every i in 0..at { identical(after[i], before[i]) }
  require every i in at..before.size { identical(after[i + 1], before[i]) }
  claim are_in_order(after)
  claim is_extension(after, before, added)

  prove every i in at + 1..after.size { identical(after[i], before[i - 1]) }
}

proof fn extension_is_consistent<T: Owned>(
  before: [Finding<T>],
  after: [Finding<T>],
  added: Finding<T>,
) {
  require are_consistent(before), agrees_with(added, before), is_extension(after, before, added)
  claim are_consistent(after)
}

spec fn has_gained(before: Envelope, after: Envelope, line: Cost, found_at: Fraction) -> Bool {
  covers(after.pieces, line)
    and (every other: Cost {
      if covers(before.pieces, other) { covers(after.pieces, other) }
    })
    and every piece in after.pieces {
      (piece.line == line and piece.found_at == found_at)
        or any kept in before.pieces { piece.line == kept.line and piece.found_at == kept.found_at }
    }
}

proof fn plans_are_still_held<T: Owned>(
  old_plans: Envelope,
  plans: Envelope,
  before: [Finding<T>],
  after: [Finding<T>],
  added: Finding<T>,
) {
  require holds_plans(old_plans, before), is_extension(after, before, added)
  require has_gained(old_plans, plans, added.plan.cost, added.rate)
  claim holds_plans(plans, after)
}

proof fn floors_are_still_held<T: Owned>(
  old_floors: Envelope,
  floors: Envelope,
  before: [Finding<T>],
  after: [Finding<T>],
  added: Finding<T>,
  line: Cost,
) {
  require holds_floors(old_floors, before), is_extension(after, before, added)
  require added.has_floor_line(line), has_gained(old_floors, floors, line, added.rate)
  claim holds_floors(floors, after)
}

proof fn cheapest_plan_decides<T: Owned>(
  findings: Findings<T>,
  cheapest: Cost,
  answer: Finding<T>,
) {
  require findings.plans.is_lowest(cheapest, answer.rate), answer.allows(cheapest)
  claim every other in findings.answers { answer.allows(other.plan.cost) } by {
    floor.dearer_plan_is_allowed(answer, cheapest, other.plan.cost)
  }
}

proof fn tightest_floor_decides<T: Owned>(
  findings: Findings<T>,
  tightest: Finding<T>,
  line: Cost,
  plan: Cost,
) {
  require tightest.has_floor_line(line), findings.floors.is_lowest(line, plan.per_unit)
  require tightest.allows(plan)
  claim is_possible(plan, findings.answers)

  prove every answer in findings.answers { answer.allows(plan) } by {
    prove every other: Cost {
      if answer.has_floor_line(other) and covers(findings.floors.pieces, other) {
        answer.allows(plan)
      }
    } by {
      floor.lower_line_is_tighter(tightest, line, answer, other, plan)
    }
  }
}
