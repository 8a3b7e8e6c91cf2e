// Chooses the next rate for a survey to ask about, once both ends have answers.
//
// A rate is *open* if two ranges meet there, it has no answer, and its doubt is above the
// tolerance. An answer can only lower the doubt at a rate. So the doubts in the queue may be too
// high but are never too low, and one only has to be worked out again when it comes to the front.
import ./doubt { is_open }
import ./envelope { has_corner }
import ./findings { Findings, ranges_meet_at_corners }
import ./floor { Finding, is_among, is_answered, is_bounded }
import ./fraction { Fraction }

type Question { rate: Fraction, doubt: Fraction }

pub type Questions {
  pub readonly low: Fraction,
  pub readonly high: Fraction,
  pub readonly tolerance: Fraction,
  // Every open rate is here, along with some that have closed since.
  queue: Heap<Question>,
}

pub fn Questions.new<T: Owned>(
  findings: Findings<T>,
  low: Fraction,
  high: Fraction,
  tolerance: Fraction,
) -> Questions {
  proved require is_bounded(low, high, findings.answers)
  claim result.is_about(low, high, tolerance)
  claim result.misses_only([], findings.answers)

  var questions = Questions { low, high, tolerance, queue: Heap() }
  corners = findings.plans.pieces.filter_map(piece => piece.start)
  prove every rate: Fraction {
    if questions.is_open(rate, findings.answers) { corners.has(rate) }
  } by {
    ranges_meet_at_corners(findings, rate)
  }

  questions.add(corners, findings)
  questions
}

// This has to be given the corners that each new answer makes.
pub fn Questions.add<T: Owned>(edit self, corners: [Fraction], findings: Findings<T>) {
  proved require is_bounded(@low, @high, findings.answers)
  claim @is_about(old @low, old @high, old @tolerance)
  claim if (old self).misses_only(corners, findings.answers) { @misses_only([], findings.answers) }

  for at, corner in corners {
    invariant @is_about(old @low, old @high, old @tolerance)
    invariant every rate: Fraction {
      if (old self).holds(rate) { @holds(rate) }
    }

    invariant every i in 0..at {
      if @is_open(corners[i], findings.answers) { @holds(corners[i]) }
    }

    if @if_open(corner, findings) is some(question) { @queue.push(question, comes_before) }
  }
}

// Removes and returns the open rate with the most doubt, or the lowest of those that tie.
pub fn Questions.next<T: Owned>(edit self, findings: Findings<T>) -> Fraction? {
  proved require is_bounded(@low, @high, findings.answers)
  claim @is_about(old @low, old @high, old @tolerance)
  claim if result is some(rate) { @is_open(rate, findings.answers) }
  claim if (old self).misses_only([], findings.answers) {
    if result is some(rate) {
      @misses_only([rate], findings.answers)
    } else {
      every rate: Fraction { not @is_open(rate, findings.answers) }
    }
  }

  while @queue.pop(comes_before) is some(queued) {
    invariant @is_about(old @low, old @high, old @tolerance)
    invariant if (old self).misses_only([], findings.answers) { @misses_only([], findings.answers) }

    current = @if_open(queued.rate, findings) else continue
    if current.doubt == queued.doubt { return current.rate }
    @queue.push(current, comes_before)
  }

  none
}

fn Questions.if_open<T: Owned>(self, rate: Fraction, findings: Findings<T>) -> Question? {
  proved require is_bounded(@low, @high, findings.answers)
  claim (result is not none) == @is_open(rate, findings.answers)
  claim if result is some(question) { question.rate == rate }

  if not (@low.is_less_than(rate) and rate.is_less_than(@high)) { return none }
  proof ranges_meet_at_corners(findings, rate)
  if not findings.plans.turns_at(rate) or findings.has_answer(rate) { return none }

  amount = findings.doubt_at(rate)
  proof doubt.doubt_decides(amount, @tolerance, rate, findings.answers)
  if @tolerance.is_less_than(amount) { Question { rate, doubt: amount } } else { none }
}

fn comes_before(a: Question, b: Question) -> Bool {
  order = a.doubt.compare(b.doubt)
  order > 0 or (order == 0 and a.rate.is_less_than(b.rate))
}

// The claims are written in these terms, which are never compiled.

pub spec fn Questions.is_about(self, low: Fraction, high: Fraction, tolerance: Fraction) -> Bool {
  @low == low and @high == high and @tolerance == tolerance
}

spec fn Questions.is_open<T: Owned>(self, rate: Fraction, answers: [Finding<T>]) -> Bool {
  is_open(rate, @low, @high, @tolerance, answers)
}

spec fn Questions.holds(self, rate: Fraction) -> Bool {
  any question in @queue.items() { question.rate == rate }
}

// Every open rate is in the queue, apart from these.
pub spec fn Questions.misses_only<T: Owned>(
  self,
  rates: [Fraction],
  answers: [Finding<T>],
) -> Bool {
  every rate: Fraction {
    if @is_open(rate, answers) { @holds(rate) or rates.has(rate) }
  }
}

// An answer closes its own rate, and can only open the corners that its plan makes.
pub proof fn only_new_corners_open<T: Owned>(
  questions: Questions,
  before: Findings<T>,
  after: Findings<T>,
  asked: Fraction,
  corners: [Fraction],
) {
  require questions.misses_only([asked], before.answers), is_answered(asked, after.answers)
  require every answer in before.answers { is_among(answer, after.answers) }
  require every rate: Fraction {
    if has_corner(after.plans.pieces, rate) {
      corners.has(rate) or has_corner(before.plans.pieces, rate)
    }
  }

  claim questions.misses_only(corners, after.answers)

  prove every rate: Fraction {
    if questions.is_open(rate, after.answers) and not corners.has(rate) {
      questions.is_open(rate, before.answers)
    }
  } by {
    ranges_meet_at_corners(after, rate)
    ranges_meet_at_corners(before, rate)
    doubt.doubt_never_grows(questions.tolerance, rate, before.answers, after.answers)
  }
}
