import switchpoints { Finding, Fraction }

// Keeps the answers whose floor is within `max_gap` of their plan's cost.
pub fn without_weak(answers: [Finding<Text>], max_gap: Fraction) -> List<Finding<Text>> {
  answers.filter(answer => {
    gap = answer.plan.cost.at(answer.rate).sub(answer.floor)
    not max_gap.is_less_than(gap)
  })
}
