// The lowest of some straight lines, at every rate from minus to plus infinity.
//
// It's made of pieces, from the steepest line to the flattest, and two pieces meet at a *corner*.
// Adding a line or looking up a rate only takes a binary search, and not a look at every line.

part proofs/envelope

import ./cost { Cost, flatter_stays_ahead }
import ./fraction { Fraction }

// The line is the lowest from `start` until the next piece starts. The first piece has no start.
// `found_at` is the rate of the answer that the line came from.
pub data Piece { line: Cost, found_at: Fraction, start: Fraction? }

pub type Envelope { pub readonly pieces: List<Piece> }
  claim are_joined(@pieces)

pub fn Envelope.new() -> Envelope {
  claim result.pieces.size == 0

  Envelope { pieces: [] }
}

// Returns the position of the piece that's lowest at the rate. At a corner, that's the later one.
pub fn Envelope.position_at(self, rate: Fraction) -> Int? {
  claim (result is none) == (@pieces.size == 0)
  claim if result is some(at) {
    spans(@pieces, at, rate) and (at + 1 == @pieces.size or @pieces[at + 1].is_ahead_of(rate))
  }

  if @pieces.is_empty() { return none }

  // `partition_point` would do, but its claims say nothing of a closure that multiplies big
  // numbers.
  var at = 0, after = @pieces.size
  while at + 1 < after {
    invariant 0 <= at < after <= @pieces.size and not @pieces[at].is_ahead_of(rate)
    invariant after == @pieces.size or @pieces[after].is_ahead_of(rate)

    middle = (at + after) / 2
    if @pieces[middle].starts_after(rate) { after = middle } else { at = middle }
  }

  at
}

pub fn Envelope.turns_at(self, rate: Fraction) -> Bool {
  claim result == has_corner(@pieces, rate)

  at = @position_at(rate) else return false
  proof only_one_piece_may_start(@pieces, at, rate)
  @pieces[at].start == rate
}

pub fn Envelope.lowest_at(self, rate: Fraction) -> read Piece? {
  claim (result is none) == (@pieces.size == 0)
  claim if result is some(piece) { @pieces.has(piece) and @is_lowest(piece.line, rate) }

  at = try @position_at(rate)
  proof piece_is_lowest(self, at, rate)
  @pieces[at]
}

// Returns how many pieces have a greater slope than this. They come first.
pub fn Envelope.count_steeper(self, slope: Fraction) -> Int {
  claim divides(@pieces, result, slope)

  var count = 0, most = @pieces.size
  while count < most {
    invariant 0 <= count <= most <= @pieces.size

    // The pieces before `count` are steeper, and those from `most` on aren't.
    invariant count == 0 or not @pieces[count - 1].line.per_unit.is_at_most(slope)
    invariant most == @pieces.size or @pieces[most].line.per_unit.is_at_most(slope)

    middle = (count + most) / 2
    if slope.is_less_than(@pieces[middle].line.per_unit) {
      count = middle + 1
    } else {
      most = middle
    }
  }

  proof neighbors_divide_all(@pieces, count, slope)
  count
}

// Returns the corners that the line makes. A line that's only lowest at one rate gets no piece, and
// of equal lines, the one that was found at the lowest rate is kept.
pub fn Envelope.add(edit self, line: Cost, found_at: Fraction) -> List<Fraction> {
  claim accounts_for(@pieces, line)
  claim every other: Cost {
    if accounts_for(old @pieces, other) { accounts_for(@pieces, other) }
  }

  claim every piece in @pieces {
    (piece.line == line and piece.found_at == found_at)
      or any kept in old @pieces { piece.line == kept.line and piece.found_at == kept.found_at }
  }

  claim every rate: Fraction {
    if has_corner(@pieces, rate) { result.has(rate) or has_corner(old @pieces, rate) }
  }

  spec before = @pieces
  at = @count_steeper(line.per_unit)
  if edit @pieces.get(at) is some(rival) and rival.hides(line) {
    if rival.line == line and found_at.is_less_than(rival.found_at) { rival.found_at = found_at }
    proof hidden_line_is_accounted_for(before, at, line)
    return []
  }

  from = @first_replaced(line, at)
  to = @first_kept(line, at)
  start = if from > 0 { some(corner_of(@pieces[from - 1].line, line)) } else { none }
  end = if to < @pieces.size { some(corner_of(line, @pieces[to].line)) } else { none }
  proof new_corners_are_in_order(before, line, from, at, to, start, end)
  if to < @pieces.size { @pieces[to].start = end }
  @pieces.remove_range(from, to)
  @pieces.insert(from, Piece { line, found_at, start })
  proof replacement_accounts_for_more(before, @pieces, line, from, at, to)
  [start, end].filter_map(corner => corner)
}

// Of the pieces before `at`, which are steeper than the line, it replaces those from this one on.
fn Envelope.first_replaced(self, line: Cost, at: Int) -> Int {
  proved require 0 <= at <= @pieces.size
  claim replaces_from(@pieces, line, result, at)

  var from = at
  while from > 0 and @pieces[from - 1].is_matched_at_start(line) { from -= 1 }

  from
}

// Of the pieces from `at` on, which are no steeper than the line, it replaces those before this
// one.
fn Envelope.first_kept(self, line: Cost, at: Int) -> Int {
  proved require divides(@pieces, at, line.per_unit)
  claim replaces_to(@pieces, line, at, result)

  var to = if at < @pieces.size and @pieces[at].is_parallel_to(line) { at + 1 } else { at }
  spec first = to
  while to + 1 < @pieces.size and @pieces[to + 1].is_matched_at_start(line) {
    invariant first <= to <= @pieces.size
    invariant every i in first..to { i + 1 < @pieces.size and @pieces[i + 1].is_met_by(line) }

    to += 1
  }

  to
}

// This is asked of the first piece that's no steeper than the line. The line comes closest to the
// envelope where that piece starts, so if it isn't lower there, it never is.
fn Piece.hides(self, line: Cost) -> Bool {
  claim result == @is_clear_of(line)

  if @start is some(corner) { return not line.is_cheaper_than(@line, corner) }

  @is_parallel_to(line) and not line.fixed.is_less_than(@line.fixed)
}

fn Piece.is_matched_at_start(self, line: Cost) -> Bool {
  claim result == @is_met_by(line)

  @start is some(corner) and not @line.is_cheaper_than(line, corner)
}

fn Piece.is_parallel_to(self, line: Cost) -> Bool { @line.per_unit.compare(line.per_unit) == 0 }

fn Piece.starts_after(self, rate: Fraction) -> Bool {
  claim result == @is_ahead_of(rate)

  @start is some(corner) and rate.is_less_than(corner)
}

fn corner_of(steep: Cost, flat: Cost) -> Fraction {
  proved require not steep.is_no_steeper(flat)
  claim steep.ties(flat, result)

  steep.tie_with(flat) else panic("neighbors have different slopes")
}

// The claims are written in these terms, which are never compiled.

pub spec fn Piece.is_ahead_of(self, rate: Fraction) -> Bool {
  @start is some(corner) and not corner.is_at_most(rate)
}

// The next piece is flatter, and starts where the two tie, which is after this one starts.
pub spec fn Piece.leads_to(self, next: Piece) -> Bool {
  not @line.is_no_steeper(next.line)
    and next.start is some(corner)
    and @line.ties(next.line, corner)
    and not (@start is some(start) and corner.is_at_most(start))
}

pub spec fn are_joined(pieces: [Piece]) -> Bool {
  (pieces.size == 0 or pieces[0].start is none)
    and every i in 1..pieces.size { pieces[i - 1].leads_to(pieces[i]) }
}

pub spec fn has_corner(pieces: [Piece], rate: Fraction) -> Bool {
  any piece in pieces { piece.start == rate }
}

// The rate is within the piece at this position, or at one of its corners.
pub spec fn spans(pieces: [Piece], at: Int, rate: Fraction) -> Bool {
  0 <= at < pieces.size
    and not pieces[at].is_ahead_of(rate)
    and (at + 1 == pieces.size or (pieces[at + 1].start is some(end) and rate.is_at_most(end)))
}

// The pieces before this position have a greater slope, and the rest don't.
pub spec fn divides(pieces: [Piece], at: Int, slope: Fraction) -> Bool {
  0 <= at <= pieces.size
    and every i in 0..pieces.size { pieces[i].line.per_unit.is_at_most(slope) == (i >= at) }
}

// The line is nowhere below the pieces, and its slope is within theirs. That stays true of every
// line that was added.
pub spec fn accounts_for(pieces: [Piece], line: Cost) -> Bool {
  opaque
  pieces.size > 0
    and line.is_no_steeper(pieces[0].line)
    and pieces[pieces.size - 1].line.is_no_steeper(line)
    and every rate: Fraction { reaches(pieces, line, rate) }
}

spec fn reaches(pieces: [Piece], line: Cost, rate: Fraction) -> Bool {
  any i in 0..pieces.size { pieces[i].line.is_at_most(line, rate) }
}

// No line that was added is lower at the rate.
pub spec fn Envelope.is_lowest(self, line: Cost, rate: Fraction) -> Bool {
  every other: Cost {
    if accounts_for(@pieces, other) { line.is_at_most(other, rate) }
  }
}

spec fn Piece.is_met_by(self, line: Cost) -> Bool {
  @start is some(corner) and line.is_at_most(@line, corner)
}

spec fn Piece.is_clear_of(self, line: Cost) -> Bool {
  if @start is some(corner) {
    @line.is_at_most(line, corner)
  } else {
    @line.is_parallel_to(line) and @line.fixed.is_at_most(line.fixed)
  }
}

spec fn replaces_from(pieces: [Piece], line: Cost, from: Int, at: Int) -> Bool {
  0 <= from <= at <= pieces.size
    and (every i in from..at { pieces[i].is_met_by(line) })
    and (from == 0 or not pieces[from - 1].is_met_by(line))
}

spec fn replaces_to(pieces: [Piece], line: Cost, at: Int, to: Int) -> Bool {
  0 <= at <= to <= pieces.size
    and (every i in at..to {
      (i == at and pieces[i].line.is_parallel_to(line))
        or (i + 1 < pieces.size and pieces[i + 1].is_met_by(line))
    })
    and (to == pieces.size or not line.is_no_steeper(pieces[to].line))
    and (to + 1 >= pieces.size or not pieces[to + 1].is_met_by(line))
}
