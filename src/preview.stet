// A pool's open year as it would close now, with the purchases that would keep its layers.
import format
import json { Json }
import ./layers
import ./purchase { Purchase, are_options, can_quote }
import ./report { Report, shows }
import ./valuation { Books, is_within_limits }
import ./year_ends { YearEnd }

pub data Preview is Json {
  report: format.Flat<Report>,
  purchases: List<Purchase>,
  fingerprint: Text,
}

// The purchases are of the fabric in lines[at], which is none only if the pool stocked nothing.
pub fn Preview.of(pool_id: Int, open: Books, at: Int?) -> Preview {
  require if at is some(line) {
    0 <= line < open.stock.lines.size
  } else {
    open.stock.lines.is_empty()
  }

  claim never panics
  claim if is_within_limits(open) and (if at is some(line) { can_quote(open, line) }) { succeeds }
  claim if succeeds {
    shows(result.report.value, pool_id, open.year, open.valuation())
  }

  // The fingerprint is the report's alone, whichever fabric is chosen.
  claim if succeeds { result.fingerprint == result.report.value.fingerprint() }

  claim if succeeds and at is some(line) {
    are_options(result.purchases, open, open.layers.size, line)
  }

  // No layer is released without a purchase that would keep it.
  claim if succeeds {
    result.purchases.size == open.valuation().releases.size
      and every i, release in open.valuation().releases {
        result.purchases[i].keeps_year == release.year
      }
  }

  valued = open.valuation()
  proof layers.are_few(open.layers, open.year)
  report = format.Flat(Report.of(pool_id, open.year, YearEnd.of(valued, open.stock)))
  fingerprint = report.value.fingerprint()
  line = at else return Preview { report, purchases: [], fingerprint }
  purchases = purchase.options(open, line)
  proof purchase.each_release_has_a_purchase(open, open.valuation(), purchases, line)
  Preview { report, purchases, fingerprint }
}
