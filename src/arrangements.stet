// The arrangements of a placement are all the different placements that have the same stages.

must only panic explicitly

import ./placement { Placement }
import ./site { Unit }

// Goes through every arrangement of a placement's stages once, in the order of their letters'
// bytes: the dot, then A, then M, then a.
pub type Arrangements { letters: List<u8>? }

pub fn of(stages: Placement) -> Arrangements {
  Arrangements { letters: stages.text().bytes.sorted() }
}

pub Arrangements is Iterator {
  fn next(edit self) -> Placement? {
    letters = try @letters.take()
    current = Placement.read(letters.utf8_lossy()) else panic("any arrangement is valid")
    @letters = next_permutation(letters)
    current
  }
}

fn next_permutation(take letters: List<u8>) -> List<u8>? {
  for pivot in reverse 0..letters.size - 1 {
    if letters[pivot] < letters[pivot + 1] {
      smallest_larger = letters.find_last_where(other => other > letters[pivot]) else {
        panic("the letter after the pivot is larger")
      }

      letters.swap(pivot, smallest_larger)
      letters[pivot + 1..].reverse()
      return letters
    }
  }

  none
}

// How many arrangements there are of `a` arithmetic units, `b` basic ones, `m` memory units and
// `dots` plain stages. Any of the four kinds may come first, and the rest follow in any order.
spec fn ways_to_arrange(a: Int, b: Int, m: Int, dots: Int) -> Int {
  decreases a + b + m + dots
  claim result >= 0

  if a < 0 or b < 0 or m < 0 or dots < 0 { return 0 }
  if a + b + m + dots == 0 { return 1 }
  ways_to_arrange(a - 1, b, m, dots)
    + ways_to_arrange(a, b - 1, m, dots)
    + ways_to_arrange(a, b, m - 1, dots)
    + ways_to_arrange(a, b, m, dots - 1)
}

spec fn how_many(units: [Unit?], kind: Unit?) -> Int { units.count(unit => unit == kind) }

pub spec fn arrangement_count(stages: Placement) -> Int {
  units = stages.sites.map(site => site.unit)
  ways_to_arrange(
    how_many(units, :arithmetic),
    how_many(units, :basic),
    how_many(units, :memory),
    how_many(units, none),
  )
}

// Counts them without going through them. Returns none if there are more than an Int can hold.
pub fn count(stages: Placement) -> Int? {
  claim never panics
  claim if result is some(total) { total == arrangement_count(stages) }
  claim (result is none) == (arrangement_count(stages) > Int.max_value())

  units = stages.sites.map(site => site.unit)
  spec all_a = how_many(units, :arithmetic)
  spec all_b = how_many(units, :basic)
  spec all_m = how_many(units, :memory)
  spec all_dots = how_many(units, none)
  var so_far = 1, a = 0, b = 0, m = 0, dots = 0
  for at, unit in units {
    invariant a == how_many(units[..at], :arithmetic) and b == how_many(units[..at], :basic)
    invariant m == how_many(units[..at], :memory) and dots == how_many(units[..at], none)
    invariant a + b + m + dots == at and so_far == ways_to_arrange(a, b, m, dots)

    match unit {
      some(:arithmetic) => a += 1
      some(:basic) => b += 1
      some(:memory) => m += 1
      none => dots += 1
    }

    alike = match unit {
      some(:arithmetic) => a
      some(:basic) => b
      some(:memory) => m
      none => dots
    }

    // The division is exact and the count never falls, so it only overflows if the answer would.
    prove so_far * (at + 1) == alike * ways_to_arrange(a, b, m, dots) by {
      each_kind_has_its_share(a, b, m, dots)
    }

    proof never_falls(a, b, m, dots, all_a, all_b, all_m, all_dots)
    proof divides_exactly(so_far, at + 1, alike, ways_to_arrange(a, b, m, dots))
    so_far = try so_far.mul_div(at + 1, alike, :floor)
  }

  so_far
}

// Each kind comes first in its share of the arrangements.
proof fn each_kind_has_its_share(a: Int, b: Int, m: Int, dots: Int) {
  decreases a + b + m + dots
  claim a * ways_to_arrange(a, b, m, dots)
    == (a + b + m + dots) * ways_to_arrange(a - 1, b, m, dots)
  claim b * ways_to_arrange(a, b, m, dots)
    == (a + b + m + dots) * ways_to_arrange(a, b - 1, m, dots)
  claim m * ways_to_arrange(a, b, m, dots)
    == (a + b + m + dots) * ways_to_arrange(a, b, m - 1, dots)
  claim dots * ways_to_arrange(a, b, m, dots)
    == (a + b + m + dots) * ways_to_arrange(a, b, m, dots - 1)

  if a >= 0 and b >= 0 and m >= 0 and dots >= 0 and a + b + m + dots > 0 {
    each_kind_has_its_share(a - 1, b, m, dots)
    each_kind_has_its_share(a, b - 1, m, dots)
    each_kind_has_its_share(a, b, m - 1, dots)
    each_kind_has_its_share(a, b, m, dots - 1)
  }
}

proof fn never_falls(
  a: Int,
  b: Int,
  m: Int,
  dots: Int,
  all_a: Int,
  all_b: Int,
  all_m: Int,
  all_dots: Int,
) {
  require 0 <= a <= all_a, 0 <= b <= all_b, 0 <= m <= all_m, 0 <= dots <= all_dots
  decreases all_a + all_b + all_m + all_dots
  claim ways_to_arrange(a, b, m, dots) <= ways_to_arrange(all_a, all_b, all_m, all_dots)

  if a < all_a {
    never_falls(a, b, m, dots, all_a - 1, all_b, all_m, all_dots)
  } else if b < all_b {
    never_falls(a, b, m, dots, all_a, all_b - 1, all_m, all_dots)
  } else if m < all_m {
    never_falls(a, b, m, dots, all_a, all_b, all_m - 1, all_dots)
  } else if dots < all_dots {
    never_falls(a, b, m, dots, all_a, all_b, all_m, all_dots - 1)
  }
}

proof fn divides_exactly(count: Int, factor: Size, divisor: Size, quotient: Int) {
  require 0 <= count <= Int.max_value(), divisor >= 1, count * factor == divisor * quotient
  claim if quotient <= Int.max_value() {
    count.mul_div(factor, divisor, :floor) is some(n) and n == quotient
  } else {
    count.mul_div(factor, divisor, :floor) is none
  }
}
