import ./helpers { finding, knowledge_of }
import ./survey_answer { Finding }

// Ranges meet at 1, 3 and 5, with a doubt of 2 at each.
fn even_answers() -> List<Finding<Int>> {
  [0, 2, 4, 6].map(rate => finding(rate, (rate * rate, -2 * rate), -rate * rate))
}

fn questions_on(knowledge: Knowledge<Int>, low: Int, high: Int, tolerance: Int = 0) -> Questions {
  Questions(knowledge, Settings {
    low: Fraction(low),
    high: Fraction(high),
    tolerance: Fraction(tolerance),
    step: none,
  })
}

fn drain(edit questions: Questions, knowledge: Knowledge<Int>) -> Text {
  var rates = List<Text>()
  while questions.next(knowledge) is some(rate) {
    rates.push("{rate}")
    _ = questions.queue.pop()
  }

  rates.join(" ")
}

fn open_rates(answers: [Finding<Int>], low: Int, high: Int, tolerance: Int) -> Text {
  knowledge = knowledge_of(answers)
  var questions = questions_on(knowledge, low, high, tolerance)
  drain(edit questions, knowledge)
}

test "the most doubt comes first, and then the lowest rate" {
  var answers = even_answers()
  expect open_rates(answers, 0, 6, 0) == "1 3 5"
  answers[3].floor = Fraction(-40)
  expect open_rates(answers, 0, 6, 0) == "5 1 3"
}

test "a rate isn't open if its doubt is within the tolerance, or it's outside the interval" {
  expect open_rates(even_answers(), 0, 6, 2) == ""
  expect open_rates(even_answers(), 2, 4, 1) == "3"
}

test "a rate that has an answer isn't open, whatever its doubt" {
  expect open_rates(even_answers() + [finding(3, (99, 0), -99)], 0, 6, 0) == "1 5"
}

test "a better floor elsewhere moves a waiting rate back" {
  var knowledge =
    knowledge_of([finding(0, (0, 4), 0), finding(4, (4, 2), 0), finding(9, (16, 0), 0)])
  var questions = questions_on(knowledge, 0, 9)

  // The doubts at 2 and 6 were 8 and 16, and become 24/7 and 16/7.
  questions.add(knowledge.add(finding(7, (16, 0), 16)), knowledge)
  expect drain(edit questions, knowledge) == "2 6"
}

test "a waiting rate closes when ranges no longer meet there" {
  var knowledge = knowledge_of([finding(0, (0, 4), 0), finding(10, (12, 0), 0)])
  var questions = questions_on(knowledge, 0, 10)
  questions.add(knowledge.add(finding(1, (3, 2), 0)), knowledge)
  expect drain(edit questions, knowledge) == "9/2 3/2"
}
