// Chooses the next rate for a survey to ask about, once both ends have answers.
//
// A rate is *open* if two ranges meet there, it has no answer, and its doubt is above the
// tolerance. An answer can only lower the doubt at a rate. So the doubts in the queue may be too
// high but are never too low, and one only has to be worked out again when it comes to the front.
import ./findings { Findings }
import ./floor { is_answered, is_bounded }
import ./fraction { Fraction }

type Question { rate: Fraction, doubt: Fraction }

pub type Questions {
  pub readonly low: Fraction,
  pub readonly high: Fraction,
  pub readonly tolerance: Fraction,
  // Every open rate is here, along with some that have closed since.
  queue: Heap<Question>,
}

pub fn Questions.new<T: Owned>(
  findings: Findings<T>,
  low: Fraction,
  high: Fraction,
  tolerance: Fraction,
) -> Questions {
  proved require is_bounded(low, high, findings.answers)
  claim result.is_about(low, high, tolerance)

  var questions = Questions { low, high, tolerance, queue: Heap() }
  questions.add(findings.plans.pieces.filter_map(piece => piece.start), findings)
  questions
}

// This has to be given the corners that each new answer makes.
pub fn Questions.add<T: Owned>(edit self, corners: [Fraction], findings: Findings<T>) {
  proved require is_bounded(@low, @high, findings.answers)
  claim @is_about(old @low, old @high, old @tolerance)

  for corner in corners {
    if @if_open(corner, findings) is some(question) { @queue.push(question, comes_before) }
  }
}

// Removes and returns the open rate with the most doubt, or the lowest of those that tie.
pub fn Questions.next<T: Owned>(edit self, findings: Findings<T>) -> Fraction? {
  proved require is_bounded(@low, @high, findings.answers)
  claim @is_about(old @low, old @high, old @tolerance)
  claim if result is some(rate) {
    rate.is_between(@low, @high) and not is_answered(rate, findings.answers)
  }

  while @queue.pop(comes_before) is some(queued) {
    current = @if_open(queued.rate, findings) else continue
    if current.doubt == queued.doubt { return current.rate }
    @queue.push(current, comes_before)
  }

  none
}

fn Questions.if_open<T: Owned>(self, rate: Fraction, findings: Findings<T>) -> Question? {
  proved require is_bounded(@low, @high, findings.answers)
  claim if result is some(question) {
    question.rate == rate
      and rate.is_between(@low, @high)
      and not is_answered(rate, findings.answers)
  }

  if not (@low.is_less_than(rate) and rate.is_less_than(@high)) { return none }
  if findings.plans.lowest_at(rate)?.start != rate or findings.has_answer(rate) { return none }

  doubt = findings.doubt_at(rate)
  if @tolerance.is_less_than(doubt) { Question { rate, doubt } } else { none }
}

fn comes_before(a: Question, b: Question) -> Bool {
  order = a.doubt.compare(b.doubt)
  order > 0 or (order == 0 and a.rate.is_less_than(b.rate))
}

// The claims are written in these terms, which are never compiled.

pub spec fn Questions.is_about(self, low: Fraction, high: Fraction, tolerance: Fraction) -> Bool {
  @low == low and @high == high and @tolerance == tolerance
}
