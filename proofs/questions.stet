// Lemmas on why a queue whose doubts may be out of date still gives the right rate.
part of questions

proof fn rank_is_transitive(a: Question, b: Question, c: Question) {
  claim if not a.outranks(b) and not b.outranks(c) { not a.outranks(c) }
  claim not (a.outranks(c) and c.outranks(a))
}

proof fn neighbors_rank_all(queue: [Question], at: Int, question: Question) {
  require are_ranked(queue), 0 <= at <= queue.size
  require at == 0 or not queue[at - 1].outranks(question)
  require at == queue.size or queue[at].outranks(question)
  claim every i in 0..at { not queue[i].outranks(question) } by {
    rank_is_transitive(queue[i], queue[at - 1], question)
  }

  claim every i in at..queue.size { not question.outranks(queue[i]) } by {
    rank_is_transitive(question, queue[at], queue[i])
  }
}

proof fn less_doubt_stays_behind(front: Question, queued: Question, amount: Fraction) {
  require not queued.outranks(front), amount.is_at_most(queued.doubt)
  claim doubt.is_ahead(front.rate, front.doubt, queued.rate, amount)
}

// Every other doubt is at most what's queued for it, which is at most the one at the front.
proof fn front_comes_first<T: Owned>(rest: Questions, front: Question, answers: [Finding<T>]) {
  require rest.is_open(front.rate, answers), front.is_exact(answers)
  require every question in rest.queue { not question.outranks(front) }
  claim if rest.misses_only([front.rate], answers) {
    comes_first(front.rate, rest.settings, answers)
  } by {
    prove every other: Fraction {
      every amount: Fraction {
        if rest.is_open(other, answers) and is_doubt(amount, other, answers) {
          doubt.is_ahead(front.rate, front.doubt, other, amount)
        }
      }
    } by {
      if other == front.rate { doubt.doubt_is_unique(front.doubt, amount, other, answers) }
      prove every question in rest.queue {
        if question.rate == other and question.is_high_enough(answers) {
          doubt.is_ahead(front.rate, front.doubt, other, amount)
        }
      } by {
        doubt.doubt_decides(amount, question.doubt, other, answers)
        less_doubt_stays_behind(front, question, amount)
      }
    }
  }
}

// An answer can only open the corners that its plan makes.
pub proof fn only_new_corners_open<T: Owned>(
  questions: Questions,
  before: Knowledge<T>,
  after: Knowledge<T>,
  corners: [Fraction],
) {
  require questions.misses_only([], before.answers)
  require every answer in before.answers { is_among(answer, after.answers) }
  require every rate: Fraction {
    if has_corner(after.plans.pieces, rate) {
      corners.has(rate) or has_corner(before.plans.pieces, rate)
    }
  }

  claim questions.misses_only(corners, after.answers)

  prove every rate: Fraction {
    if questions.is_open(rate, after.answers) and not corners.has(rate) {
      questions.holds(rate, after.answers)
    }
  } by {
    // It was a corner before too, and had at least as much doubt, so it's already in the queue.
    ranges_meet_at_corners(after, rate)
    ranges_meet_at_corners(before, rate)
    doubt.doubt_never_grows(questions.settings.tolerance, rate, before.answers, after.answers)
    prove questions.is_open(rate, before.answers)
    prove every question in questions.queue {
      if question.rate == rate and question.is_high_enough(before.answers) {
        question.is_high_enough(after.answers)
      }
    } by {
      // The doubt that was queued for it is still high enough.
      if is_too_doubtful(rate, question.doubt, after.answers) {
        doubt.doubt_never_grows(question.doubt, rate, before.answers, after.answers)
      }
    }
  }
}
