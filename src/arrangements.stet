// The arrangements of a placement are all the different placements that have the same stages.

must only panic explicitly

import ./placement { Placement }
import ./spec/counting { arrangement_count, how_many, ways_to_arrange }
import ./proofs/exact_count { divides_exactly, each_kind_has_its_share, never_falls }

// Goes through every arrangement of a placement's stages once, in the order of their letters'
// bytes: the dot, then A, then M, then a.
pub type Arrangements { letters: List<u8>? }

pub fn of(stages: Placement) -> Arrangements {
  Arrangements { letters: stages.text().bytes.sorted() }
}

pub Arrangements is Iterator {
  fn next(edit self) -> Placement? {
    letters = try @letters.take()
    current = Placement.read(letters.utf8_lossy()) else panic("any arrangement is valid")
    @letters = next_permutation(letters)
    current
  }
}

fn next_permutation(take letters: List<u8>) -> List<u8>? {
  for pivot in reverse 0..letters.size - 1 {
    if letters[pivot] < letters[pivot + 1] {
      smallest_larger = letters.find_last_where(other => other > letters[pivot]) else {
        panic("the letter after the pivot is larger")
      }

      letters.swap(pivot, smallest_larger)
      letters[pivot + 1..].reverse()
      return letters
    }
  }

  none
}

// Counts the arrangements without making any. Returns none if there are more than an Int can hold.
pub fn count(stages: Placement) -> Int? {
  claim never panics
  claim if result is some(total) { total == arrangement_count(stages) }
  claim (result is none) == (arrangement_count(stages) > Int.max_value())

  units = stages.sites.map(site => site.unit)
  spec all_a = how_many(units, :arithmetic)
  spec all_b = how_many(units, :basic)
  spec all_m = how_many(units, :memory)
  spec all_dots = how_many(units, none)
  var so_far = 1, a = 0, b = 0, m = 0, dots = 0
  for at, unit in units {
    invariant a == how_many(units[..at], :arithmetic) and b == how_many(units[..at], :basic)
    invariant m == how_many(units[..at], :memory) and dots == how_many(units[..at], none)
    invariant a + b + m + dots == at and so_far == ways_to_arrange(a, b, m, dots)

    match unit {
      some(:arithmetic) => a += 1
      some(:basic) => b += 1
      some(:memory) => m += 1
      none => dots += 1
    }

    alike = match unit {
      some(:arithmetic) => a
      some(:basic) => b
      some(:memory) => m
      none => dots
    }

    // The division is exact and the count never falls, so it only overflows if the answer would.
    prove so_far * (at + 1) == alike * ways_to_arrange(a, b, m, dots) by {
      each_kind_has_its_share(a, b, m, dots)
    }

    proof never_falls(a, b, m, dots, all_a, all_b, all_m, all_dots)
    proof divides_exactly(so_far, at + 1, alike, ways_to_arrange(a, b, m, dots))
    so_far = try so_far.mul_div(at + 1, alike, :floor)
  }

  so_far
}
