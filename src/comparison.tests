import random
import unicode
import ./helpers { placed }
import ./hex
import ./spec/model

test "ranking in batches keeps what sorting everything would" {
  // set r1, 5; add r1, r1, r1; store r1, [r0+8]; load r2, [r0+8]; mul r2, r2, r1
  loaded = program.load(hex.parse("01100005 10110001 21100008 20200008 12220001"))
  stages = placed("AAAAMMM....")
  everything = compare(loaded, arrangements.of(stages).list(), none)
  expect everything.size > 2 * usual_batch_size

  expected = everything[..3] + everything.last_items(1)
  expect rank(loaded, stages, 3, none) == Ranking { tried: 11_550, timings: expected }
}

test "any --top keeps the first rows of the whole ranking, and its last" (seed: u64) {
  var rng = random.new(seed)
  loaded = program.load(model.random_loop(edit rng, 1))
  stages = placed(model.random_placement(edit rng, 6))
  placements = arrangements.of(stages).list()
  one_time = time(loaded, placements[rng.below(placements.size)], none).cycles
  limit = [none, some(one_time)][rng.below(2)]

  // Ties go by their letters' bytes.
  everything = placements
    .map(placement => time(loaded, placement, limit))
    .sorted_by(timing => (timing.cycles, not timing.is_halted, timing.placement.text()))
  count = everything.size
  for top in [1, 1 + rng.below(count), max(count - 2, 1), count - 1, count, Int.max_value()] {
    expected = everything[..min(top, count - 1)] + everything.last_items(1)
    expect rank(loaded, stages, top, limit, batch_size: 1 + rng.below(8))
      == Ranking { tried: count, timings: expected }
  }
}

test "whatever the limit, the caption says just what runs with no limit bear out" (seed: u64) {
  var rng = random.new(seed)
  loaded = program.load(model.random_loop(edit rng, 2))
  stages = placed(model.random_placement(edit rng, 5))
  truth = compare(loaded, arrangements.of(stages).list(), none)
  top = 1 + rng.below(5)
  limit = truth[rng.below(truth.size)].cycles - rng.below(2)
  ranking = rank(loaded, stages, top, limit)
  caption = ranking.caption()
  if truth.size <= top + 1 {
    expect caption.contains("all {truth.size} ") and ranking.timings.size == truth.size
    return
  }

  // It names as many of the fastest as halted in time, and the slowest if that did too.
  fastest = caption.cut_text("the fastest ").1?.words().first()?.to_int() else 0
  expect ranking.timings[..fastest] == truth[..fastest]
  expect fastest == min(top, truth.count(timing => timing.cycles <= limit))
  if caption.contains("the slowest") { expect ranking.timings.last() == truth.last() }
  expect caption.contains("the slowest") == truth.all(timing => timing.cycles <= limit)
}

test "a table is lined up as the library would do it, whichever row is widest" (seed: u64) {
  var rng = random.new(seed), timings = List<Timing>()
  for _ in 0..=rng.below(5) {
    numbers = List.filled_by(4, _ => rng.below(10.pow(rng.below(11))))
    timings.push(Timing {
      placement: placed(model.random_placement(edit rng)),
      cycles: 1 + numbers[0],
      is_halted: rng.below(4) > 0,
      tally: Tally { stalls: numbers[1], flushed: numbers[2], canceled: numbers[3] },
    })
  }

  timings.sort_by(timing => timing.cycles)
  slowest = timings[timings.size - 1].cycles
  rows = timings.map(timing => {
    timing.cells(timings[0].cycles) + ["█".repeat((30 * timing.cycles).ceil_div(slowest))]
  })

  expect format(timings)
    == unicode.format_table([headings] + rows, [:left, :right, :right, :right, :right, :right])
}
