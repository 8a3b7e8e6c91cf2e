// The lowest of some straight lines, at every rate from minus to plus infinity.
//
// It's made of pieces, from the steepest line to the flattest, and two pieces meet at a *corner*.
// Adding a line or looking up a rate only takes a binary search, and not a look at every line.
import ./cost { Cost }
import ./fraction { Fraction }

// The line is the lowest from `start` until the next piece starts. The first piece has no start.
// `found_at` is the rate of the answer that the line came from.
pub data Piece { line: Cost, found_at: Fraction, start: Fraction? }

pub type Envelope { pub readonly pieces: List<Piece> }

pub fn Envelope.new() -> Envelope { Envelope { pieces: [] } }

// Returns the position of the piece that's lowest at the rate. At a corner, that's the later one.
pub fn Envelope.position_at(self, rate: Fraction) -> Int? {
  if @pieces.is_empty() { return none }

  @pieces.partition_point(piece => not piece.starts_after(rate)) - 1
}

pub fn Envelope.lowest_at(self, rate: Fraction) -> read Piece? { @pieces[try @position_at(rate)] }

// Returns how many pieces have a greater slope than this. They come first.
pub fn Envelope.count_steeper(self, slope: Fraction) -> Int {
  @pieces.partition_point(piece => slope.is_less_than(piece.line.per_unit))
}

// Returns the corners that the line makes. A line that's only lowest at one rate gets no piece, and
// of equal lines, the one that was found at the lowest rate is kept.
pub fn Envelope.add(edit self, line: Cost, found_at: Fraction) -> List<Fraction> {
  at = @count_steeper(line.per_unit)
  if edit @pieces.get(at) is some(rival) and rival.hides(line) {
    if rival.line == line and found_at.is_less_than(rival.found_at) { rival.found_at = found_at }
    return []
  }

  from = @first_replaced(line, at)
  to = @first_kept(line, at)
  start = if from > 0 { some(corner_of(@pieces[from - 1].line, line)) } else { none }
  end = if to < @pieces.size { some(corner_of(line, @pieces[to].line)) } else { none }
  if to < @pieces.size { @pieces[to].start = end }
  @pieces.remove_range(from, to)
  @pieces.insert(from, Piece { line, found_at, start })
  [start, end].filter_map(corner => corner)
}

// Of the pieces before `at`, which are steeper than the line, it replaces those from this one on.
fn Envelope.first_replaced(self, line: Cost, at: Int) -> Int {
  var from = at
  while from > 0 and @pieces[from - 1].is_matched_at_start(line) { from -= 1 }
  from
}

// Of the pieces from `at` on, which are no steeper than the line, it replaces those before this
// one.
fn Envelope.first_kept(self, line: Cost, at: Int) -> Int {
  var to = if at < @pieces.size and @pieces[at].is_parallel_to(line) { at + 1 } else { at }
  while to + 1 < @pieces.size and @pieces[to + 1].is_matched_at_start(line) { to += 1 }
  to
}

// This is asked of the first piece that's no steeper than the line. The line comes closest to the
// envelope where that piece starts, so if it isn't lower there, it never is.
fn Piece.hides(self, line: Cost) -> Bool {
  if @start is some(corner) { return not line.is_cheaper_than(@line, corner) }

  @is_parallel_to(line) and not line.fixed.is_less_than(@line.fixed)
}

fn Piece.is_matched_at_start(self, line: Cost) -> Bool {
  @start is some(corner) and not @line.is_cheaper_than(line, corner)
}

fn Piece.is_parallel_to(self, line: Cost) -> Bool { @line.per_unit.compare(line.per_unit) == 0 }

fn Piece.starts_after(self, rate: Fraction) -> Bool {
  @start is some(corner) and rate.is_less_than(corner)
}

fn corner_of(steep: Cost, flat: Cost) -> Fraction {
  steep.tie_with(flat) else panic("neighbors have different slopes")
}
