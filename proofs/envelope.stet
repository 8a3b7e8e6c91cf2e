// Lemmas on why pieces that join up with their neighbors are the lowest of all.
part of envelope

proof fn slopes_fall(pieces: [Piece], i: Int, j: Int) {
  require are_joined(pieces), 0 <= i < j < pieces.size
  decreases j
  claim not pieces[i].line.is_no_steeper(pieces[j].line)

  if i + 1 < j {
    slopes_fall(pieces, i, j - 1)
    cost.steepness_is_transitive(pieces[j - 1].line, pieces[i].line, pieces[j].line)
  }
}

proof fn corners_rise(pieces: [Piece], i: Int, j: Int) {
  require are_joined(pieces), 0 < i < j < pieces.size
  decreases j
  claim pieces[i].start is some(corner) and pieces[j].is_ahead_of(corner)

  prove pieces[j - 1].leads_to(pieces[j]) and pieces[i - 1].leads_to(pieces[i])

  if i + 1 < j { corners_rise(pieces, i, j - 1) }
}

proof fn only_one_piece_may_start(pieces: [Piece], at: Int, rate: Fraction) {
  require are_joined(pieces), spans(pieces, at, rate)
  require at + 1 == pieces.size or pieces[at + 1].is_ahead_of(rate)
  claim every i in 0..pieces.size {
    if pieces[i].start == rate { i == at }
  } by {
    if 0 < i < at { corners_rise(pieces, i, at) }
    if i > at + 1 { corners_rise(pieces, at + 1, i) }
  }
}

proof fn neighbors_divide_all(pieces: [Piece], at: Int, slope: Fraction) {
  require are_joined(pieces), 0 <= at <= pieces.size
  require at == 0 or not pieces[at - 1].line.per_unit.is_at_most(slope)
  require at == pieces.size or pieces[at].line.per_unit.is_at_most(slope)
  claim divides(pieces, at, slope)

  prove every i in 0..pieces.size { pieces[i].line.per_unit.is_at_most(slope) == (i >= at) } by {
    if i < at - 1 { slopes_fall(pieces, i, at - 1) }
    if i > at { slopes_fall(pieces, at, i) }
  }
}

proof fn beats_earlier_pieces(pieces: [Piece], earlier: Int, at: Int, rate: Fraction) {
  require are_joined(pieces), 0 <= earlier <= at < pieces.size, not pieces[at].is_ahead_of(rate)
  decreases at
  claim pieces[at].line.is_at_most(pieces[earlier].line, rate)

  if earlier < at and pieces[at].start is some(corner) {
    prove pieces[at - 1].leads_to(pieces[at])
    flatter_stays_ahead(pieces[at].line, pieces[at - 1].line, corner, rate)
    beats_earlier_pieces(pieces, earlier, at - 1, rate)
    cost.order_is_transitive(pieces[at].line, pieces[at - 1].line, pieces[earlier].line, rate)
  }
}

proof fn beats_later_pieces(pieces: [Piece], at: Int, later: Int, rate: Fraction) {
  require are_joined(pieces), 0 <= at <= later < pieces.size
  require at + 1 == pieces.size or (pieces[at + 1].start is some(end) and rate.is_at_most(end))
  decreases later - at
  claim pieces[at].line.is_at_most(pieces[later].line, rate)

  if at < later and pieces[at + 1].start is some(corner) {
    flatter_stays_ahead(pieces[at + 1].line, pieces[at].line, rate, corner)
    beats_later_pieces(pieces, at + 1, later, rate)
    cost.order_is_transitive(pieces[at].line, pieces[at + 1].line, pieces[later].line, rate)
  }
}

proof fn beats_all_pieces(pieces: [Piece], at: Int, rate: Fraction) {
  require are_joined(pieces), spans(pieces, at, rate)
  claim every i in 0..pieces.size { pieces[at].line.is_at_most(pieces[i].line, rate) } by {
    if i <= at {
      beats_earlier_pieces(pieces, i, at, rate)
    } else {
      beats_later_pieces(pieces, at, i, rate)
    }
  }
}

proof fn beats_what_is_reached(pieces: [Piece], at: Int, other: Cost, rate: Fraction) {
  require are_joined(pieces), spans(pieces, at, rate), reaches(pieces, other, rate)
  claim pieces[at].line.is_at_most(other, rate)

  beats_all_pieces(pieces, at, rate)
  prove every i in 0..pieces.size {
    if pieces[i].line.is_at_most(other, rate) { pieces[at].line.is_at_most(other, rate) }
  } by {
    cost.order_is_transitive(pieces[at].line, pieces[i].line, other, rate)
  }
}

pub proof fn piece_is_lowest(envelope: Envelope, at: Int, rate: Fraction) {
  require spans(envelope.pieces, at, rate)
  claim envelope.is_lowest(envelope.pieces[at].line, rate)

  prove every other: Cost {
    if accounts_for(envelope.pieces, other) { envelope.pieces[at].line.is_at_most(other, rate) }
  } by {
    beats_what_is_reached(envelope.pieces, at, other, rate)
  }
}

proof fn hidden_line_is_accounted_for(pieces: [Piece], at: Int, line: Cost) {
  require are_joined(pieces), divides(pieces, at, line.per_unit), at < pieces.size
  require pieces[at].is_clear_of(line)
  claim accounts_for(pieces, line)

  rival = pieces[at].line
  prove every rate: Fraction { reaches(pieces, line, rate) } by {
    if pieces[at].start is some(corner) {
      if corner.is_at_most(rate) {
        flatter_stays_ahead(rival, line, corner, rate)
      } else {
        cost.order_is_transitive(pieces[at - 1].line, rival, line, corner)
        flatter_stays_ahead(line, pieces[at - 1].line, rate, corner)
      }
    } else {
      cost.parallels_keep_their_order(rival, line, rate)
    }
  }
}

spec fn is_replacement(pieces: [Piece], line: Cost, from: Int, at: Int, to: Int) -> Bool {
  are_joined(pieces)
    and divides(pieces, at, line.per_unit)
    and (at == pieces.size or not pieces[at].is_clear_of(line))
    and replaces_from(pieces, line, from, at)
    and replaces_to(pieces, line, at, to)
}

// The line is strictly the lowest where the piece at `at` started, so that's between its corners.
proof fn new_corners_are_in_order(
  pieces: [Piece],
  line: Cost,
  from: Int,
  at: Int,
  to: Int,
  start: Fraction?,
  end: Fraction?,
) {
  require is_replacement(pieces, line, from, at, to)
  require if start is some(x) { from > 0 and pieces[from - 1].line.ties(line, x) }
  require if end is some(y) { to < pieces.size and line.ties(pieces[to].line, y) }
  claim if start is some(x) and pieces[from - 1].start is some(earlier) {
    not x.is_at_most(earlier)
  }

  claim if start is some(x) and end is some(y) { not y.is_at_most(x) }
  claim if end is some(y) and to + 1 < pieces.size and pieces[to + 1].start is some(later) {
    not later.is_at_most(y)
  }

  if start is some(x) and pieces[from - 1].start is some(earlier) {
    cost.tie_divides_rates(pieces[from - 1].line, line, x, earlier)
  }

  if end is some(y) and to + 1 < pieces.size and pieces[to + 1].start is some(later) {
    cost.order_is_transitive(line, pieces[to].line, pieces[to + 1].line, later)
    cost.tie_divides_rates(line, pieces[to].line, y, later)
  }

  if start is some(x) and end is some(y) {
    if pieces[at].start is some(inside) {
      beats_all_pieces(pieces, at, inside)
      cost.order_is_transitive(pieces[at].line, pieces[from - 1].line, line, inside)
      cost.order_is_transitive(pieces[at].line, pieces[to].line, line, inside)
      cost.tie_divides_rates(pieces[from - 1].line, line, x, inside)
      cost.tie_divides_rates(line, pieces[to].line, y, inside)
    }
  }
}

proof fn line_beats_replaced_piece(
  pieces: [Piece],
  line: Cost,
  from: Int,
  at: Int,
  to: Int,
  i: Int,
  rate: Fraction,
) {
  require is_replacement(pieces, line, from, at, to), from <= i < to, spans(pieces, i, rate)
  claim line.is_at_most(pieces[i].line, rate)

  piece = pieces[i]
  if i < at {
    if piece.start is some(corner) { flatter_stays_ahead(line, piece.line, corner, rate) }
  } else if i == at and piece.line.is_parallel_to(line) {
    if piece.start is some(corner) { cost.parallels_keep_their_order(piece.line, line, corner) }
    cost.parallels_keep_their_order(line, piece.line, rate)
  } else if pieces[i + 1].start is some(corner) {
    cost.order_is_transitive(line, pieces[i + 1].line, piece.line, corner)
    flatter_stays_ahead(piece.line, line, rate, corner)
  }
}

// The position of a piece that spans the rate, looking from `at` on.
spec fn position_from(pieces: [Piece], at: Int, rate: Fraction) -> Int {
  decreases max(pieces.size - at, 0)
  claim if are_joined(pieces) and 0 <= at < pieces.size and not pieces[at].is_ahead_of(rate) {
    spans(pieces, result, rate)
  }

  if at < 0 or at + 1 >= pieces.size or pieces[at + 1].is_ahead_of(rate) { return at }
  position_from(pieces, at + 1, rate)
}

spec fn has_lines_replaced(
  before: [Piece],
  after: [Piece],
  line: Cost,
  from: Int,
  to: Int,
) -> Bool {
  0 <= from <= to <= before.size
    and after.size == before.size - (to - from) + 1
    and after[from].line == line
    and (every i in 0..from { after[i].line == before[i].line })
    and every i in to..before.size { after[i - to + from + 1].line == before[i].line }
}

proof fn replacement_reaches_more(
  before: [Piece],
  after: [Piece],
  line: Cost,
  from: Int,
  at: Int,
  to: Int,
  other: Cost,
  rate: Fraction,
) {
  require is_replacement(before, line, from, at, to),
    has_lines_replaced(before, after, line, from, to)
  require reaches(before, other, rate)
  claim reaches(after, other, rate)

  i = position_from(before, 0, rate)
  beats_what_is_reached(before, i, other, rate)
  if from <= i < to {
    line_beats_replaced_piece(before, line, from, at, to, i, rate)
    cost.order_is_transitive(line, before[i].line, other, rate)
  }
}

proof fn replacement_accounts_for_more(
  before: [Piece],
  after: [Piece],
  line: Cost,
  from: Int,
  at: Int,
  to: Int,
) {
  require is_replacement(before, line, from, at, to),
    has_lines_replaced(before, after, line, from, to)
  claim accounts_for(after, line)
  claim every other: Cost {
    if accounts_for(before, other) { accounts_for(after, other) }
  } by {
    cost.steepness_is_transitive(other, before[0].line, after[0].line)
    prove every rate: Fraction { reaches(after, other, rate) } by {
      replacement_reaches_more(before, after, line, from, at, to, other, rate)
    }
  }

  prove before.size == 0 or after[after.size - 1].line.is_no_steeper(before[before.size - 1].line)
}

// Inside a piece, a line that touches it with another slope would dip below it on one side.
pub proof fn only_corners_are_touched(envelope: Envelope, a: Cost, b: Cost, rate: Fraction) {
  spec pieces = envelope.pieces

  require accounts_for(pieces, a), accounts_for(pieces, b), not has_corner(pieces, rate)
  require every piece in pieces {
    a.is_at_most(piece.line, rate) and b.is_at_most(piece.line, rate)
  }

  claim a.is_parallel_to(b)

  at = position_from(pieces, 0, rate)
  touching_line_is_parallel(envelope, at, a, rate)
  touching_line_is_parallel(envelope, at, b, rate)
}

proof fn touching_line_is_parallel(envelope: Envelope, at: Int, other: Cost, rate: Fraction) {
  spec pieces = envelope.pieces

  require spans(pieces, at, rate), not has_corner(pieces, rate)
  require accounts_for(pieces, other), other.is_at_most(pieces[at].line, rate)

  claim other.is_parallel_to(pieces[at].line)

  line = pieces[at].line
  if pieces[at].start is some(start) {
    fraction.equality_is_by_value(start, rate)
    piece_is_lowest(envelope, at, start)
    flatter_stays_ahead(line, other, start, rate)
  }

  if at + 1 < pieces.size and pieces[at + 1].start is some(end) {
    fraction.equality_is_by_value(end, rate)
    piece_is_lowest(envelope, at, end)
    flatter_stays_ahead(other, line, rate, end)
  }
}
