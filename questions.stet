// Chooses the next rate for a survey to ask about, once both ends have answers.
//
// A rate is *open* if two ranges meet there, it has no answer, and its doubt is above the
// tolerance. If it has to be rounded, one of the two multiples around it is asked about in its
// place, so one of those has to be inside the interval and have no answer too.
//
// An answer can only lower the doubt at a rate. So the doubts in the queue may be too high but are
// never too low, and one only has to be worked out again when it comes to the front.

part proofs/questions

import ./doubt {
  comes_first, is_asked_for, is_asked_for_first, is_doubt, is_new_inside, is_open, is_passed_over,
  is_too_doubtful,
}
import ./envelope { has_corner }
import ./fraction { Fraction }
import ./knowledge { Knowledge, ranges_meet_at_corners }
import ./multiple { fits_settings, stand_ins_for }
import ./ratio
import ./settings { Settings, is_valid_step }
import ./survey_answer { Finding, is_among, is_answered, is_bounded }

type Question { rate: Fraction, doubt: Fraction }

// `to_ask` is the open rate itself, or the multiple that stands in for it. The next answer may
// change which multiple that is, so only the question is queued.
type OpenRate { question: Question, to_ask: Fraction }

pub type Questions {
  pub readonly settings: Settings,
  // Every open rate is here, along with some that have closed since. The front is at the end.
  queue: List<Question>,
}
  claim is_valid_step(@settings.step)
  claim are_ranked(@queue)

pub fn Questions.new<T: Owned>(knowledge: Knowledge<T>, settings: Settings) -> Questions {
  proved require is_bounded(settings.low, settings.high, knowledge.answers)
    and is_valid_step(settings.step)
  claim result.settings == settings
  claim result.misses_only([], knowledge.answers)

  var questions = Questions { settings, queue: [] }
  corners = knowledge.plans.pieces.filter_map(piece => piece.start)
  prove every rate: Fraction {
    if questions.is_open(rate, knowledge.answers) { corners.has(rate) }
  } by {
    ranges_meet_at_corners(knowledge, rate)
  }

  questions.add(corners, knowledge)
  questions
}

// This has to be given the corners that each new answer makes.
pub fn Questions.add<T: Owned>(edit self, corners: [Fraction], knowledge: Knowledge<T>) {
  proved require is_bounded(@settings.low, @settings.high, knowledge.answers)
  claim if (old self).misses_only(corners, knowledge.answers) {
    @misses_only([], knowledge.answers)
  }

  for at, corner in corners {
    invariant every question in old @queue { @queue.has(question) }
    invariant every i in 0..at {
      if @is_open(corners[i], knowledge.answers) { @holds(corners[i], knowledge.answers) }
    }

    if @if_open(corner, knowledge) is some(open) { @enqueue(open.question) }
  }
}

// Finds the open rate with the most doubt, or the lowest of those that tie, and returns the rate to
// ask about for it, or none if nothing is open. The open rate stays in the queue, since an answer
// on one side of it may leave it open.
pub fn Questions.next<T: Owned>(edit self, knowledge: Knowledge<T>) -> Fraction? {
  proved require is_bounded(@settings.low, @settings.high, knowledge.answers)
  claim terminates
  claim if result is some(rate) {
    is_new_inside(rate, @settings, knowledge.answers) and fits_settings(rate, @settings)
  }

  claim if (old self).misses_only([], knowledge.answers) {
    if result is some(rate) {
      is_asked_for_first(rate, @settings, knowledge.answers) and @misses_only([], knowledge.answers)
    } else {
      every rate: Fraction { not @is_open(rate, knowledge.answers) }
    }
  }

  while @queue.pop() is some(queued) {
    decreases @queue.size + @queue.count(question => not question.is_exact(knowledge.answers))
    invariant if (old self).misses_only([], knowledge.answers) {
      @misses_only([], knowledge.answers)
    }

    open = @if_open(queued.rate, knowledge) else continue
    current = open.question
    proof doubt.doubt_is_unique(current.doubt, queued.doubt, current.rate, knowledge.answers)
    if current.doubt == queued.doubt {
      proof front_comes_first(self, current, knowledge.answers)
      @queue.push(queued)
      return open.to_ask
    }

    @enqueue(current)
  }

  none
}

fn Questions.enqueue(edit self, take question: Question) {
  var at = 0, most = @queue.size
  while at < most {
    // The question belongs between these two positions.
    invariant 0 <= at <= most <= @queue.size
    invariant at == 0 or not @queue[at - 1].outranks(question)
    invariant most == @queue.size or @queue[most].outranks(question)

    middle = (at + most) / 2
    if comes_before(@queue[middle], question) { most = middle } else { at = middle + 1 }
  }

  proof neighbors_rank_all(@queue, at, question)
  @queue.insert(at, question)
}

fn Questions.if_open<T: Owned>(self, rate: Fraction, knowledge: Knowledge<T>) -> OpenRate? {
  proved require is_bounded(@settings.low, @settings.high, knowledge.answers)
  claim (result is not none) == @is_open(rate, knowledge.answers)
  claim if result is some(open) {
    open.question.rate == rate
      and open.question.is_exact(knowledge.answers)
      and open.question.is_high_enough(knowledge.answers)
      and is_asked_for(open.to_ask, rate, @settings, knowledge.answers)
      and is_new_inside(open.to_ask, @settings, knowledge.answers)
      and fits_settings(open.to_ask, @settings)
  }

  proof ranges_meet_at_corners(knowledge, rate)
  if not (knowledge.plans.turns_at(rate) and @may_ask(rate, knowledge)) { return none }
  to_ask = try @rate_to_ask(rate, knowledge)

  amount = knowledge.doubt_at(rate)
  proof doubt.doubt_decides(amount, @settings.tolerance, rate, knowledge.answers)
  proof doubt.doubt_decides(amount, amount, rate, knowledge.answers)
  if not @settings.tolerance.is_less_than(amount) { return none }

  OpenRate { question: Question { rate, doubt: amount }, to_ask }
}

// Returns the rate itself if it needs no rounding, and otherwise the first of its stand-ins that
// can be asked about. If neither can, the rate is passed over, and this returns none.
fn Questions.rate_to_ask<T: Owned>(self, rate: Fraction, knowledge: Knowledge<T>) -> Fraction? {
  proved require is_new_inside(rate, @settings, knowledge.answers)
  claim (result is none) == is_passed_over(rate, @settings, knowledge.answers)
  claim if result is some(asked) {
    is_asked_for(asked, rate, @settings, knowledge.answers)
      and is_new_inside(asked, @settings, knowledge.answers)
      and fits_settings(asked, @settings)
  }

  stand_ins = stand_ins_for(rate, @settings) else return rate
  proof multiple.stand_ins_are_unique(stand_ins, rate, @settings)
  if @may_ask(stand_ins.nearest, knowledge) { return stand_ins.nearest }
  if @may_ask(stand_ins.other_side, knowledge) { stand_ins.other_side } else { none }
}

fn Questions.may_ask<T: Owned>(self, rate: Fraction, knowledge: Knowledge<T>) -> Bool {
  claim result == is_new_inside(rate, @settings, knowledge.answers)

  @settings.low.is_less_than(rate)
    and rate.is_less_than(@settings.high)
    and not knowledge.has_answer(rate)
}

fn comes_before(a: Question, b: Question) -> Bool {
  claim result == a.outranks(b)

  order = a.doubt.compare(b.doubt)
  order > 0 or (order == 0 and a.rate.is_less_than(b.rate))
}

// The claims are written in these terms, which are never compiled.

spec fn Questions.is_open<T: Owned>(self, rate: Fraction, answers: [Finding<T>]) -> Bool {
  is_open(rate, @settings, answers)
}

spec fn Question.outranks(self, other: Question) -> Bool {
  opaque
  not @doubt.is_at_most(other.doubt)
    or (other.doubt.is_at_most(@doubt) and not other.rate.is_at_most(@rate))
}

spec fn are_ranked(queue: [Question]) -> Bool {
  every j in 0..queue.size {
    every i in 0..j { not queue[i].outranks(queue[j]) }
  }
}

spec fn Question.is_exact<T: Owned>(self, answers: [Finding<T>]) -> Bool {
  is_doubt(@doubt, @rate, answers)
}

spec fn Question.is_high_enough<T: Owned>(self, answers: [Finding<T>]) -> Bool {
  not is_too_doubtful(@rate, @doubt, answers)
}

spec fn Questions.holds<T: Owned>(self, rate: Fraction, answers: [Finding<T>]) -> Bool {
  any question in @queue { question.rate == rate and question.is_high_enough(answers) }
}

// Every open rate is in the queue, apart from these.
pub spec fn Questions.misses_only<T: Owned>(
  self,
  rates: [Fraction],
  answers: [Finding<T>],
) -> Bool {
  every rate: Fraction {
    if @is_open(rate, answers) { @holds(rate, answers) or rates.has(rate) }
  }
}
