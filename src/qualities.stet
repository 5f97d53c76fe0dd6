// Mills price by quality, which is one cloth in many patterns. So a quality's fabrics share prices.
import ./price_index { Line, closing_then, opening_then }

// Which of a pool's qualities a fabric is in. One with no `quality` is in one by itself.
pub type Quality = named(Text) | alone(fabric_id: Int)

pub fn Quality.of(fabric_id: Int, quality: Text?) -> Quality {
  if quality is some(name) { :named(name) } else { :alone(fabric_id) }
}

pub fn quality_of(line: Line) -> Quality { Quality.of(line.fabric_id, line.quality) }

pub spec fn share_prices(lines: [Line]) -> Bool {
  every a in lines {
    every b in lines {
      if quality_of(a) == quality_of(b) { a.last_price == b.last_price and a.price == b.price }
    }
  }
}

// Whether every quality ends the year with the total length that it began with.
pub spec fn are_steady(lines: [Line]) -> Bool {
  every line in lines { change_in(lines, quality_of(line)) == 0 }
}

spec fn change_in(lines: [Line], quality: Quality) -> Int {
  lines.sum(line => if quality_of(line) == quality {
    line.closing.units - line.opening.units
  } else {
    0
  })
}

spec fn all_but(lines: [Line], quality: Quality) -> [Line] {
  lines.filter(line => quality_of(line) != quality)
}

// Steady qualities show no growth. The proof takes them away one at a time.
pub proof fn steady_has_no_growth(lines: [Line]) {
  require share_prices(lines), are_steady(lines)
  claim closing_then(lines) == opening_then(lines)
  decreases lines.size

  if lines.first() is some(first) {
    gone = quality_of(first)
    rest = all_but(lines, gone)
    growth_without(lines, gone, first.last_price.units)
    prove every line in rest { change_in(rest, quality_of(line)) == 0 } by {
      change_without(lines, gone, quality_of(line))
    }

    steady_has_no_growth(rest)
  }
}

proof fn growth_without(lines: [Line], gone: Quality, last_price: Int) {
  require every line in lines {
    if quality_of(line) == gone { line.last_price.units == last_price }
  }

  claim closing_then(lines) - opening_then(lines)
    == closing_then(all_but(lines, gone))
      - opening_then(all_but(lines, gone))
      + change_in(lines, gone) * last_price

  if lines.size > 0 { growth_without(lines[..lines.size - 1], gone, last_price) }
}

proof fn change_without(lines: [Line], gone: Quality, other: Quality) {
  require other != gone
  claim change_in(all_but(lines, gone), other) == change_in(lines, other)

  if lines.size > 0 { change_without(lines[..lines.size - 1], gone, other) }
}
