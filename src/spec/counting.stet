// How many arrangements a placement has. arrangements.stet has the code that runs.

import ../placement { Placement }
import ../site { Unit }

// How many arrangements there are of `a` arithmetic units, `b` basic ones, `m` memory units and
// `dots` plain stages. Any of the four kinds may come first, and the rest follow in any order.
pub spec fn ways_to_arrange(a: Int, b: Int, m: Int, dots: Int) -> Int {
  decreases a + b + m + dots
  claim result >= 0

  if a < 0 or b < 0 or m < 0 or dots < 0 { return 0 }
  if a + b + m + dots == 0 { return 1 }
  ways_to_arrange(a - 1, b, m, dots)
    + ways_to_arrange(a, b - 1, m, dots)
    + ways_to_arrange(a, b, m - 1, dots)
    + ways_to_arrange(a, b, m, dots - 1)
}

pub spec fn how_many(units: [Unit?], kind: Unit?) -> Int { units.count(unit => unit == kind) }

pub spec fn arrangement_count(stages: Placement) -> Int {
  units = stages.sites.map(site => site.unit)
  ways_to_arrange(
    how_many(units, :arithmetic),
    how_many(units, :basic),
    how_many(units, :memory),
    how_many(units, none),
  )
}
