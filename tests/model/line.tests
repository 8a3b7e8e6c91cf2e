// The models' own costs, and which of them are best, by brute force.
import switchpoints { Cost }
import ./number { Number, in_order }

pub data Line { fixed: Number, per_unit: Number }

pub fn Line.at(self, rate: Number) -> Number { @fixed.plus(@per_unit.times(rate)) }

pub fn Line.beats(self, other: Line, rate: Number) -> Bool { @at(rate).is_below(other.at(rate)) }

pub fn Line.tie_with(self, flatter: Line) -> Number {
  flatter.fixed.minus(@fixed).over(@per_unit.minus(flatter.per_unit))
}

pub fn Line.to_cost(self) -> Cost {
  Cost { fixed: @fixed.to_fraction(), per_unit: @per_unit.to_fraction() }
}

pub fn least_cost(lines: [Line], rate: Number) -> Number {
  in_order(lines.map(line => line.at(rate)))[0]
}

pub fn best_lines(lines: [Line], rate: Number) -> List<Line> {
  least = least_cost(lines, rate)
  lines.filter(line => line.at(rate).equals(least))
}

pub data Corner { rate: Number, least_cost: Number }

// The two ends, and each rate between them at which different lines are best, in order.
pub fn corners_of(lines: [Line], low: Number, high: Number) -> List<Corner> {
  var rates = List<Number>()
  for steep in lines {
    for flat in lines {
      if not flat.per_unit.is_below(steep.per_unit) { continue }
      tie = steep.tie_with(flat)
      is_new = low.is_below(tie) and tie.is_below(high) and not rates.any(rate => rate.equals(tie))
      if is_new and not lines.any(line => line.beats(steep, tie)) { rates.push(tie) }
    }
  }

  in_order(rates + [low, high]).map(rate => Corner { rate, least_cost: least_cost(lines, rate) })
}
