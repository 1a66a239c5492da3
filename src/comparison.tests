import ./hex

test "ranking in batches keeps what sorting everything would" {
  // set r1, 5; add r1, r1, r1; store r1, [r0+8]; load r2, [r0+8]; mul r2, r2, r1
  loaded = program.load(hex.parse("01100005 10110001 21100008 20200008 12220001"))
  stages = Placement.read("AAAAMMM....") else panic("it's valid")
  everything = compare(loaded, stages.arrangements().list(), none)
  expect everything.size > 2 * batch_size

  expected = everything[..3] + everything.last_items(1)
  expect rank(loaded, stages, 3, none) == Ranking { tried: 11_550, timings: expected }
}
