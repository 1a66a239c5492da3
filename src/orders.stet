// Counts the different orders of a row of stages, without going through them.

must not panic

import ./site { Unit }

// The different orders of `a` arithmetic units, `m` memory units and `dots` plain stages. Any of
// the three kinds may come first, and the rest follow in any order.
spec fn orders(a: Int, m: Int, dots: Int) -> Int {
  decreases a + m + dots
  claim result >= 0

  if a < 0 or m < 0 or dots < 0 { return 0 }
  if a + m + dots == 0 { return 1 }
  orders(a - 1, m, dots) + orders(a, m - 1, dots) + orders(a, m, dots - 1)
}

spec fn how_many(units: [Unit?], kind: Unit?) -> Int { units.count(unit => unit == kind) }

pub spec fn orders_of(units: [Unit?]) -> Int {
  orders(how_many(units, :arithmetic), how_many(units, :memory), how_many(units, none))
}

// Returns none if there are more than an Int can hold.
pub fn count_orders(units: [Unit?]) -> Int? {
  claim if result is some(count) { count == orders_of(units) }
  claim (result is none) == (orders_of(units) > Int.max_value())

  spec all_a = how_many(units, :arithmetic)
  spec all_m = how_many(units, :memory)
  spec all_dots = how_many(units, none)
  var count = 1, a = 0, m = 0, dots = 0
  for at, unit in units {
    invariant a == how_many(units[..at], :arithmetic) and m == how_many(units[..at], :memory)
    invariant dots == how_many(units[..at], none)
    invariant a + m + dots == at and count == orders(a, m, dots)

    match unit {
      some(:arithmetic) => a += 1
      some(:memory) => m += 1
      none => dots += 1
    }

    alike = match unit {
      some(:arithmetic) => a
      some(:memory) => m
      none => dots
    }

    // The division is exact and the count never falls, so it only overflows if the answer would.
    prove count * (at + 1) == alike * orders(a, m, dots) by { each_kind_has_its_share(a, m, dots) }

    proof never_falls(a, m, dots, all_a, all_m, all_dots)
    proof divides_exactly(count, at + 1, alike, orders(a, m, dots))
    count = try count.mul_div(at + 1, alike, :floor)
  }

  count
}

// Each kind comes first in its share of the orders.
proof fn each_kind_has_its_share(a: Int, m: Int, dots: Int) {
  decreases a + m + dots
  claim a * orders(a, m, dots) == (a + m + dots) * orders(a - 1, m, dots)
  claim m * orders(a, m, dots) == (a + m + dots) * orders(a, m - 1, dots)
  claim dots * orders(a, m, dots) == (a + m + dots) * orders(a, m, dots - 1)

  if a >= 0 and m >= 0 and dots >= 0 and a + m + dots > 0 {
    each_kind_has_its_share(a - 1, m, dots)
    each_kind_has_its_share(a, m - 1, dots)
    each_kind_has_its_share(a, m, dots - 1)
  }
}

proof fn never_falls(a: Int, m: Int, dots: Int, all_a: Int, all_m: Int, all_dots: Int) {
  require 0 <= a <= all_a, 0 <= m <= all_m, 0 <= dots <= all_dots
  decreases all_a + all_m + all_dots
  claim orders(a, m, dots) <= orders(all_a, all_m, all_dots)

  if a < all_a {
    never_falls(a, m, dots, all_a - 1, all_m, all_dots)
  } else if m < all_m {
    never_falls(a, m, dots, all_a, all_m - 1, all_dots)
  } else if dots < all_dots {
    never_falls(a, m, dots, all_a, all_m, all_dots - 1)
  }
}

proof fn divides_exactly(count: Int, factor: Size, divisor: Size, quotient: Int) {
  require 0 <= count <= Int.max_value(), divisor >= 1, count * factor == divisor * quotient
  claim if quotient <= Int.max_value() {
    count.mul_div(factor, divisor, :floor) is some(n) and n == quotient
  } else {
    count.mul_div(factor, divisor, :floor) is none
  }
}
