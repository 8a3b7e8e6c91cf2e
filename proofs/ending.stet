// Why the search ends. Nothing here is compiled.
//
// A *menu* is any list that has the cost of each answer. An answer either finds another cost on the
// menu, or repeats one and settles the gaps on both sides of it. It only adds one gap, so the
// repeats can't get ahead of the finds.
import ../cost { Cost }
import ../explore_answer { Answer, are_consistent, are_settled }
import ./few_calls

spec fn is_menu<T: Owned>(menu: [Cost], answers: [Answer<T>]) -> Bool {
  every answer in answers { menu.has(answer.plan.cost) }
}

spec fn has_cost<T: Owned>(answers: [Answer<T>], cost: Cost) -> Bool {
  any answer in answers { answer.plan.cost == cost }
}

spec fn finds<T: Owned>(menu: [Cost], answers: [Answer<T>]) -> Int {
  menu.count(cost => has_cost(answers, cost))
}

// Counting from the low end, two gaps are settled for each repeat. The first repeat is let off,
// since it may be the answer for the high end.
spec fn has_kept_pace<T: Owned>(menu: [Cost], answers: [Answer<T>]) -> Bool {
  repeats = answers.size - finds(menu, answers)
  gaps = 2 * (repeats - 1)
  gaps < answers.size and every i in 0..gaps { answers[i].is_settled_up_to(answers[i + 1]) }
}

pub spec fn repeats_settle_gaps<T: Owned>(answers: [Answer<T>]) -> Bool {
  opaque
  every menu: List<Cost> {
    if is_menu(menu, answers) { has_kept_pace(menu, answers) }
  }
}

// The first answer is a find, so two answers have at most one repeat.
pub proof fn ends_keep_pace<T: Owned>(answers: [Answer<T>]) {
  require answers.size == 2
  claim repeats_settle_gaps(answers)
}

pub proof fn insertion_keeps_pace<T: Owned>(answers: [Answer<T>], at: Int, middle: Answer<T>) {
  spec left = answers[at]
  spec right = answers[at + 1]
  spec grown = answers[..=at] + [middle] + answers[at + 1..]

  require 0 <= at, at + 1 < answers.size, are_consistent(answers), repeats_settle_gaps(answers)
  require are_settled(answers[..=at]), middle.splits(left, right)

  claim repeats_settle_gaps(grown)

  repeat_settles_both_sides(answers, at, middle)

  prove every menu: List<Cost> {
    if is_menu(menu, grown) { has_kept_pace(menu, grown) }
  } by {
    finds_grow(menu, answers, grown, middle.plan.cost)
  }
}

pub proof fn open_gap_limits_answers<T: Owned>(answers: [Answer<T>], at: Int) {
  require 0 <= at, at + 1 < answers.size, repeats_settle_gaps(answers)
  require not answers[at].is_settled_up_to(answers[at + 1])
  claim every menu: List<Cost> {
    if is_menu(menu, answers) { answers.size <= 2 * menu.size }
  }
}

proof fn finds_grow<T: Owned>(menu: [Cost], answers: [Answer<T>], grown: [Answer<T>], added: Cost) {
  require every answer in answers { has_cost(grown, answer.plan.cost) }
  require has_cost(grown, added)
  claim finds(menu, answers) <= finds(menu, grown)
  claim if menu.has(added) and not has_cost(answers, added) {
    finds(menu, answers) < finds(menu, grown)
  }

  if menu.size > 0 { finds_grow(menu[..menu.size - 1], answers, grown, added) }
}

proof fn repeat_settles_both_sides<T: Owned>(answers: [Answer<T>], at: Int, middle: Answer<T>) {
  spec left = answers[at]
  spec right = answers[at + 1]

  require 0 <= at, at + 1 < answers.size, are_consistent(answers), middle.splits(left, right)

  claim every i in 0..answers.size {
    if answers[i].plan.cost == middle.plan.cost {
      left.is_settled_up_to(middle) and middle.is_settled_up_to(right)
    }
  } by {
    if i < at { explore_answer.later_is_flatter(answers[i], left) }
    if i > at + 1 { explore_answer.later_is_flatter(right, answers[i]) }
    few_calls.repeat_is_crossed(left, middle, right)
    cost.order_is_transitive(right.plan.cost, left.plan.cost, middle.plan.cost, middle.rate)
  }
}
