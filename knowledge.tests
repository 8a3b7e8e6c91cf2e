import ./helpers { Line, cost, finding, knowledge_of }

fn error_from(answers: [Finding<Int>]) -> BrokenFloor? {
  _ = knowledge_of(answers) catch error { return error }
  none
}

fn broken(floor: Int, rate: Int, line: Line, found_at: Int) -> BrokenFloor {
  BrokenFloor {
    floor: Fraction(floor),
    rate: Fraction(rate),
    cost: cost(line),
    found_at: Fraction(found_at),
  }
}

test "answers are kept in order of rate" {
  knowledge = knowledge_of([finding(4, (0, 1), 0), finding(0, (0, 1), 0), finding(2, (0, 1), 0)])
  expect knowledge.answers.map(answer => answer.plan.details) == [0, 2, 4]
  for rate in -1..=5 {
    expect knowledge.has_answer(Fraction(rate)) == [0, 2, 4].has(rate)
  }
}

test "a plan may cost just as much as a floor, or be worse than another plan" {
  expect error_from([finding(0, (0, 4), 0), finding(10, (12, 0), 12), finding(3, (50, 0), 12)])
    is none
}

test "a plan can break its own floor, an earlier one or a later one" {
  expect error_from([finding(2, (1, 1), 4)]) == broken(4, 2, (1, 1), 2)
  expect error_from([finding(0, (5, 1), 5), finding(9, (4, 2), 0)]) == broken(5, 0, (4, 2), 9)
  expect error_from([finding(9, (4, 2), 0), finding(0, (5, 1), 5)]) == broken(5, 0, (4, 2), 9)
}

test "a plan can break a floor that isn't beside it" {
  answers = [finding(0, (9, 0), 8), finding(1, (9, 0), 0), finding(2, (7, 1), 0)]
  expect error_from(answers) == broken(8, 0, (7, 1), 2)
}

test "the error says what was promised, and what costs less" {
  expect "{broken(131, 6, (100, 5), 8)}"
    == "optimizer error: its floor for rate 6 is 131, but its plan for rate 8 costs only 130 there"
}

fn doubts_text(answers: [Finding<Int>], rates: [Int]) -> Text {
  knowledge = knowledge_of(answers)
  rates.map(rate => "{knowledge.doubt_at(Fraction(rate))}").join(" ")
}

test "with one answer, the doubt is how far its plan is above its floor" {
  expect doubts_text([finding(2, (1, 3), 4)], [2]) == "3"
}

test "between two answers, a possible plan could rest on both floors" {
  expect doubts_text([finding(0, (0, 4), 0), finding(10, (12, 0), 12)], [0, 1, 3, 10])
    == "0 14/5 42/5 0"
}

test "a weak floor is overruled by those around it, even at its own rate" {
  answers = [finding(0, (9, 0), 8), finding(1, (9, 0), -50), finding(4, (9, 0), 4)]
  expect doubts_text(answers, [0, 1, 2, 4]) == "1 2 3 5"
}

test "the doubt is measured from the cheapest plan, wherever it was found" {
  expect doubts_text([finding(0, (9, 0), 0), finding(4, (1, 1), 0)], [0]) == "1"
}
