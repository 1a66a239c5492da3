// Why `arrangements.count` is exact, and only gives up if the answer wouldn't fit.

import ../spec/counting { ways_to_arrange }

// Each kind comes first in its share of the arrangements.
pub proof fn each_kind_has_its_share(a: Int, b: Int, m: Int, dots: Int) {
  decreases a + b + m + dots
  claim a * ways_to_arrange(a, b, m, dots)
    == (a + b + m + dots) * ways_to_arrange(a - 1, b, m, dots)
  claim b * ways_to_arrange(a, b, m, dots)
    == (a + b + m + dots) * ways_to_arrange(a, b - 1, m, dots)
  claim m * ways_to_arrange(a, b, m, dots)
    == (a + b + m + dots) * ways_to_arrange(a, b, m - 1, dots)
  claim dots * ways_to_arrange(a, b, m, dots)
    == (a + b + m + dots) * ways_to_arrange(a, b, m, dots - 1)

  if a >= 0 and b >= 0 and m >= 0 and dots >= 0 and a + b + m + dots > 0 {
    each_kind_has_its_share(a - 1, b, m, dots)
    each_kind_has_its_share(a, b - 1, m, dots)
    each_kind_has_its_share(a, b, m - 1, dots)
    each_kind_has_its_share(a, b, m, dots - 1)
  }
}

pub proof fn never_falls(
  a: Int,
  b: Int,
  m: Int,
  dots: Int,
  all_a: Int,
  all_b: Int,
  all_m: Int,
  all_dots: Int,
) {
  require 0 <= a <= all_a, 0 <= b <= all_b, 0 <= m <= all_m, 0 <= dots <= all_dots
  decreases all_a + all_b + all_m + all_dots
  claim ways_to_arrange(a, b, m, dots) <= ways_to_arrange(all_a, all_b, all_m, all_dots)

  if a < all_a {
    never_falls(a, b, m, dots, all_a - 1, all_b, all_m, all_dots)
  } else if b < all_b {
    never_falls(a, b, m, dots, all_a, all_b - 1, all_m, all_dots)
  } else if m < all_m {
    never_falls(a, b, m, dots, all_a, all_b, all_m - 1, all_dots)
  } else if dots < all_dots {
    never_falls(a, b, m, dots, all_a, all_b, all_m, all_dots - 1)
  }
}

pub proof fn divides_exactly(count: Int, factor: Size, divisor: Size, quotient: Int) {
  require 0 <= count <= Int.max_value(), divisor >= 1, count * factor == divisor * quotient
  claim if quotient <= Int.max_value() {
    count.mul_div(factor, divisor, :floor) is some(n) and n == quotient
  } else {
    count.mul_div(factor, divisor, :floor) is none
  }
}
