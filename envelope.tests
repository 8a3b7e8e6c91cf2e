import ./helpers { Line, Small, cheapest, cost }

// Each line is found at its position in the list.
fn envelope_of(lines: [Line]) -> Envelope {
  var envelope = Envelope()
  for at, line in lines { _ = envelope.add(cost(line), Fraction(at)) }
  envelope
}

fn pieces_text(lines: [Line]) -> Text {
  envelope_of(lines).pieces
    .map(piece => {
      if piece.start is some(start) { "{piece.found_at} from {start}" } else { "{piece.found_at}" }
    })
    .join(", ")
}

test "the pieces run from the steepest line to the flattest" {
  expect pieces_text([(12, 0), (0, 4), (3, 2)]) == "1, 2 from 3/2, 0 from 9/2"
}

test "a line replaces the pieces that it's below" {
  expect pieces_text([(0, 4), (3, 2), (7, 1), (12, 0), (-9, 1)]) == "0, 4 from -3, 3 from 21"
  expect pieces_text([(5, 1), (6, 1), (4, 1)]) == "2"
}

test "a line that's only lowest at one rate gets no piece, whenever it's added" {
  expect pieces_text([(0, 2), (10, 0), (5, 1)]) == "0, 1 from 5"
  expect pieces_text([(5, 1), (0, 2), (10, 0)]) == "1, 2 from 5"
  expect pieces_text([(5, 1), (10, 0), (0, 2)]) == "2, 1 from 5"
}

test "of equal lines, the one that was found at the lowest rate is kept" {
  var envelope = Envelope()
  for found_at in [2, 1, 3] { _ = envelope.add(cost((5, 1)), Fraction(found_at)) }
  expect envelope.pieces.map(piece => piece.found_at) == [Fraction(1)]
}

test "adding a line returns the corners that it makes" {
  var envelope = envelope_of([(0, 4)])
  expect envelope.add(cost((12, 0)), Fraction(1)) == [Fraction(3)]
  expect envelope.add(cost((3, 2)), Fraction(2)) == [Fraction(3, 2), Fraction(9, 2)]
  expect envelope.add(cost((4, 2)), Fraction(3)) == []
}

test "an empty envelope has no lowest line" { expect Envelope().lowest_at(Fraction(0)) is none }

type SmallLines = List<(Small, Small)> where 1 <= it.size <= 10

test "no line is below the envelope" (small: SmallLines) {
  lines = small.map(line => (Int(line.0), Int(line.1)))
  envelope = envelope_of(lines)
  for halves in -26..=26 {
    rate = Fraction(halves, 2)
    expect envelope.lowest_at(rate)?.line.at(rate) == cheapest(lines, rate).cost.at(rate)
  }
}
