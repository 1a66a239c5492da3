import big { Nat }
import random
import ./helpers { placed }

fn arrangements_of(text: Str) -> List<Text> { of(placed(text)).map(other => other.text()) }

test "each arrangement comes once" {
  expect arrangements_of("MA.") == [".AM", ".MA", "A.M", "AM.", "M.A", "MA."]

  many = arrangements_of("A..M.A.M")
  expect many.size == 420 and Set.of(many).size == 420  // That's 8! / (4! 2! 2!).
}

test "arrangements are ordered letter by letter: the dot, A, M and then a" {
  found = arrangements_of("aM.AaA")
  places = found.map(text => text.bytes.map(letter => ".AMa".find(letter) else panic("it's there")))
  expect found.size == 180 and places.is_sorted()
}

fn made_of(a: Int, m: Int, dots: Int, basic: Int = 0) -> Placement {
  placed("M".repeat(m) + "a".repeat(basic) + ".".repeat(dots) + "A".repeat(a))
}

test "the count is the number of arrangements that are gone through, and none comes twice" {
  for a in 1..8 {
    for m in 1..=8 - a {
      for dots in 0..=8 - a - m {
        for basic in 0..=8 - a - m - dots {
          found = arrangements_of(made_of(a, m, dots, basic).text())
          expect count(made_of(a, m, dots, basic)) == found.size
          expect Set.of(found).size == found.size
        }
      }
    }
  }
}

fn factorial(n: Int) -> Nat {
  var product = Nat.from_u64(1)
  for factor in 1..=n { product = product.mul(Nat.from_u64(u64(factor))) }
  product
}

test "the count is that of the formula, in numbers of any size" (seed: u64) {
  var rng = random.new(seed)
  (a, m, dots) = (1 + rng.below(25), 1 + rng.below(25), rng.below(25))
  basic = each(0, 1 + rng.below(8))
  repeats = factorial(a).mul(factorial(m)).mul(factorial(dots)).mul(factorial(basic))
  exact = factorial(a + m + dots + basic).div_rem(repeats) else panic("a factorial isn't zero")
  expect count(made_of(a, m, dots, basic)) == exact.quotient.decimal().to_int()
}

test "the count is exact up to the largest Int" {
  expect count(made_of(33, 33, 0)) == 7_219_428_434_016_265_740
  expect count(made_of(34, 33, 0)) is none  // This one would fit in a u64.
  expect count(made_of(1, 1, 100_000)) == 100_002 * 100_001
  expect count(made_of(1, 1, 100_000, basic: 1)) == 100_003 * 100_002 * 100_001
  expect count(made_of(30_000, 30_000, 30_000)) is none
}
