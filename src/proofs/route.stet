// Why the pipeline always holds the instructions that the program calls for. None of this runs.

import ../flight { Flight }
import ../instruction { Address }
import ../stage { Stage }
import ../spec/meaning { guess_of, next_of }
import ../spec/moves { Move, is_move }
import ../spec/operands { are_executed_safely }

// The instructions follow on from one another, from `first` at the top down to `fetcher`, which is
// the address that will be read next.
pub spec fn is_on_route(stages: [Stage], first: Address?, fetcher: Address?) -> Bool {
  opaque

  first == (next_out(stages, stages.size - 1) else fetcher)
    and every at in 0..stages.size { is_followed(stages, fetcher, at) }
}

// The address of the next instruction that will rise out of stage `at`. That's none if there's no
// instruction or redirect here or below, so that it's up to the fetcher.
spec fn next_out(stages: [Stage], at: Int) -> Address? {
  decreases at + 1

  if at < 0 or at >= stages.size { return none }
  if stages[at].flight is some(flight) { return flight.address }
  stages[at].packet.redirect else next_out(stages, at - 1)
}

// The instruction in this stage is followed by the one that it goes on to, or until it has been
// executed, by the one that it's guessed to.
spec fn is_followed(stages: [Stage], fetcher: Address?, at: Int) -> Bool {
  require 0 <= at < stages.size

  flight = stages[at].flight else return true
  successor(flight) == (stages[at].packet.redirect else next_out(stages, at - 1) else fetcher)
}

pub spec fn successor(flight: Flight) -> Address? {
  if flight.is_executed {
    next_of(flight.address, flight.instruction, flight.left else 0, flight.right else 0)
  } else {
    guess_of(flight.address, flight.instruction)
  }
}

pub proof fn move_keeps_route(
  before: [Stage],
  move: Move,
  after: [Stage],
  first: Address?,
  fetcher: Address?,
) {
  about is_move(before, move, after), is_on_route(before, first, fetcher)

  require is_move(before, move, after),
    are_executed_safely(before),
    is_on_route(before, first, fetcher)

  claim match move {
    :enter(address, fetched) =>
      fetcher != address or is_on_route(after, first, guess_of(address, fetched))
    :drain => is_on_route(after, first, before[0].packet.redirect else fetcher)
    :retire => before[before.size - 1].flight is some(retired)
      and first == retired.address
      and is_on_route(after, successor(retired), fetcher)
    else => is_on_route(after, first, fetcher)
  } by {
    cases move
  }

  (low, high) = move.span(before.size)
  route_around(before, after, low, high)
}

// A change to the stages from `low` up to `high` makes no difference below them. Above them, it
// only shows where the next instruction is the one that rises out of `high`.
proof fn route_around(before: [Stage], after: [Stage], low: Int, high: Int) {
  require before.size == after.size, 0 <= low <= high < before.size
  require every at in 0..before.size { low <= at <= high or after[at] == before[at] }
  claim every at in -1..low { next_out(after, at) == next_out(before, at) }
  claim every at in high..before.size {
    (next_out(after, at) is not none and next_out(after, at) == next_out(before, at))
      or (next_out(after, at) == next_out(after, high)
        and next_out(before, at) == next_out(before, high))
  }
}

// Nothing follows a halt.
pub proof fn route_ends(stages: [Stage], fetcher: Address?) {
  claim is_on_route(stages, none, fetcher) == (fetcher is none and is_bare(stages, stages.size - 1))
}

pub spec fn is_bare(stages: [Stage], top: Int) -> Bool {
  every at in 0..stages.size {
    at > top or (stages[at].flight is none and stages[at].packet.redirect is none)
  }
}

pub proof fn nothing_out(stages: [Stage], top: Int) {
  require top < stages.size
  claim (next_out(stages, top) is none) == is_bare(stages, top)
}
