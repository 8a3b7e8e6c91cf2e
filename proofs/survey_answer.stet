// Lemmas on how a floor's line decides which plans break it.
part of survey_answer

pub proof fn line_decides<T: Owned>(answer: Finding<T>, line: Cost, plan: Cost) {
  spec height = line.value_at(plan.per_unit)
  spec limit = plan.fixed.value().negated()

  require answer.has_floor_line(line)

  claim answer.allows(plan) == limit.is_at_most(height)
  claim plan.value_at(answer.rate).is_at_most(answer.floor.value()) == height.is_at_most(limit)

  rise = answer.rate.value().times(plan.per_unit.value())
  plain = answer.floor.value().negated().plus(rise)
  ratio.terms_change_sides(
    plan.fixed.value(),
    plan.per_unit.value(),
    answer.rate.value(),
    answer.floor.value(),
  )
  ratio.substitute(line.fixed.value(), answer.floor.value().negated(), rise, rise)
  ratio.substitute(limit, limit, height, plain)
  ratio.substitute(height, plain, limit, limit)
}

// Of two floors, the one whose line is lower at a plan's per-unit cost is broken first.
pub proof fn lower_line_is_tighter<T: Owned>(
  tight: Finding<T>,
  tight_line: Cost,
  loose: Finding<T>,
  loose_line: Cost,
  plan: Cost,
) {
  require tight.has_floor_line(tight_line), loose.has_floor_line(loose_line)
  require tight_line.is_at_most(loose_line, plan.per_unit), tight.allows(plan)
  claim loose.allows(plan)

  line_decides(tight, tight_line, plan)
  line_decides(loose, loose_line, plan)
  ratio.order_is_transitive(
    plan.fixed.value().negated(),
    tight_line.value_at(plan.per_unit),
    loose_line.value_at(plan.per_unit),
  )
}

pub proof fn dearer_plan_is_allowed<T: Owned>(answer: Finding<T>, cheap: Cost, dear: Cost) {
  require answer.allows(cheap), cheap.is_at_most(dear, answer.rate)
  claim answer.allows(dear)
}
