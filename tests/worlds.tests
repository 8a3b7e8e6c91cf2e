// Generated plans and intervals, on which the searches are compared with their models.
import ../helpers { Small }
import ./model/line { Line }
import ./model/number { Number }

pub type Few = Int where 0 <= it <= 3
pub type Share = Int where 1 <= it <= 12
type Positive = Int where it > 0
pub data Quotient { top: Int, bottom: Positive }

pub fn Quotient.number(self) -> Number { Number(@top, @bottom) }

pub type AnyCosts = List<(Quotient, Quotient)> where 1 <= it.size <= 8

pub data World { lines: List<Line>, low: Number, high: Number }

pub fn World.new(lines: [Line], a: Number, b: Number) -> World {
  if a.is_below(b) { World { lines, low: a, high: b } } else { World { lines, low: b, high: a } }
}

pub type SmallLines = List<(Small, Small)> where 1 <= it.size <= 8

pub fn whole_line(fixed: Int, per_unit: Int) -> Line {
  Line { fixed: Number(fixed), per_unit: Number(per_unit) }
}

pub fn small_world(costs: SmallLines, ends: (Small, Small)) -> World {
  lines = costs.map(cost => whole_line(cost.0, cost.1))
  World(lines, Number(ends.0), Number(ends.1))
}

pub fn any_line(cost: (Quotient, Quotient)) -> Line {
  Line { fixed: cost.0.number(), per_unit: cost.1.number() }
}

pub fn any_world(costs: AnyCosts, a: Quotient, b: Quotient) -> World {
  World(costs.map(any_line), a.number(), b.number())
}

// Costs that are drawn freely seldom tie, and few of them are ever best. So a crowded world starts
// from lines that are each best somewhere and often meet in threes, and then changes its units.
pub data Crowd {
  is_left_out: [Bool; 13],
  ends: (Small, Small),
  rate_unit: (Positive, Positive),
  rate_origin: Quotient,
  shared_cost: (Quotient, Quotient),
}

pub fn Crowd.world(self) -> World {
  unit = Number(@rate_unit.0, @rate_unit.1)
  origin = @rate_origin.number()
  common = any_line(@shared_cost)

  // Line k is best at k units from the origin. If k is odd, its two neighbors tie with it there.
  var lines = List<Line>()
  for k in -6..=6 {
    if k != 0 and @is_left_out[k + 6] { continue }
    per_unit = Number(-2 * k).over(unit)
    fixed = Number(k * k + k.floor_mod(2)).minus(per_unit.times(origin))
    lines.push(Line { fixed: fixed.plus(common.fixed), per_unit: per_unit.plus(common.per_unit) })
  }

  low = origin.plus(unit.times(Number(@ends.0 - 6)))
  high = origin.plus(unit.times(Number(@ends.1 + 6)))
  World { lines, low, high }
}

// So many of the crowd's units, which runs from much finer than its ranges to much wider.
pub fn step_for(crowd: Crowd, units: (Share, Share)) -> Number {
  Number(crowd.rate_unit.0, crowd.rate_unit.1).times(Number(units.0, units.1))
}

// The crowd's ranges are each about 1/10^18 wide, in an interval that may be narrower than 1 or
// not. So its rates are long, and there are few multiples of the fine step among them.
pub fn squeezed_world(crowd: Crowd, unit: Share, reach: (Share, Share)) -> World {
  lines = Crowd { ..crowd, rate_unit: (unit, 7 * 10.pow(18)) }.world().lines
  origin = crowd.rate_origin.number()
  World(lines, origin.minus(Number(reach.0, 12)), origin.plus(Number(reach.1, 12)))
}

// At so many halves, the best plan's per-unit cost falls by a power of ten. Where a sharp bend is
// beside a gentle one, two plans meet far from the middle of the rates that they were found at.
pub type Bends = [(Small, Few); 4]

pub fn lopsided_lines(bends: Bends) -> List<Line> {
  var line = Line { fixed: Number(0), per_unit: Number(0) }
  var lines: List<Line> = [line]
  for (halves, power) in bends.sorted() {
    fall = Number(10.pow(power))
    line.fixed = line.fixed.plus(fall.times(Number(halves, 2)))
    line.per_unit = line.per_unit.minus(fall)
    lines.push(line)
  }

  lines
}
