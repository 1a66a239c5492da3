import random
import ./helpers { placed }
import ./hex
import ./run { Run }
import ./spec/model
import ./spec/timed { Place, Timed }

// Returns the bands of a whole run, or of its first 150 cycles.
fn bands(code: [u8], letters: Str) -> List<Text> {
  loaded = program.load(code)
  placement = placed(letters)
  var current = Run.new(loaded, placement, 150), picture = Chart.new(loaded, placement)
  var all = List<Text>()
  while not current.is_over() {
    events = current.step()
    picture.add(current.machine, events)
    if picture.is_full() or current.is_over() { all.push(picture.take_band()) }
  }

  all
}

test "an instruction that waits for room is still in its unit, and registers are in hex" {
  // add r15, r10, r11; load r12, [r13+0]
  expect bands(hex.parse("10fa000b 20cd0000"), "MA").join("").trim_end() == """
    cycle 1                   6                   11
    2 A ↑     0*  0*                          1       2
    1 M ↑ 0       1?  1?  1?  1?  1*  1*  1*      2

    2 A ↓     ab  f   f       dt
    1 M ↓         ab      f       d       ct
    """
}

test "the cells and labels widen for long addresses and many stages" {
  // jump 1000; then halts; and at 1000, mul r1, r0, r0
  code = hex.parse("300003e8 {"00000000 ".repeat(999)} 12100000")
  lines = bands(code, "M........A")[0].lines()
  expect lines[1].starts_with("10 A ↑ ")
    and lines[1].ends_with(" 0           1000* 1000* 1000* 1000*")
  expect lines[10] == " 1 M ↑ 0           1000        1001"
}

fn instruction_cell(place: Place) -> Text {
  if place.notes.first()?.strip_prefix("flushes ") is some(address) { return "{address}x" }
  climber = place.climber else return ""
  mark = if place.is_unit_busy { "*" } else if place.notes.has("stalls") { "?" } else { "" }
  "{climber.address}{mark}"
}

fn result_cell(place: Place) -> Text {
  bundle = place.bundle
  var cell = ""
  for slot in bundle.results {
    if slot is some((register, _)) { cell.push("0123456789abcdef"[register]) }
  }

  if bundle.redirect is not none { return cell + "!" }
  if bundle.has_turn { return cell + "t" }
  if cell.is_empty() and place.notes.any(note => note.starts_with("cancels")) { "-" } else { cell }
}

test "each cell shows what the timed model did in that stage and cycle" (seed: u64) {
  var rng = random.new(seed)
  code = model.random_program(edit rng)
  letters = model.random_placement(edit rng)
  var slow = Timed.new(code, letters), cycle = 0
  for band in bands(code, letters) {
    lines = band.lines()
    expect lines[0].words().get(1)?.to_int() == cycle + 1

    // These programs are short, so a cell has four columns and a band has 23 cycles.
    var instructions = List<Text>.filled(letters.size, "")
    var results = List<Text>.filled(letters.size, "")
    for _ in 0..23 {
      if slow.is_halted or cycle == 150 { break }
      slow.tick()
      cycle += 1
      for at, place in slow.places {
        instructions[at].add(" " + instruction_cell(place).pad_end(3))
        results[at].add(" " + result_cell(place).pad_end(3))
      }
    }

    for at in 0..letters.size {
      label = "{at + 1} {Char(letters[at])}"
      expect lines[letters.size - at].trim() == "{label} ↑{instructions[at]}".trim()
      expect lines[2 * letters.size + 1 - at].trim() == "{label} ↓{results[at]}".trim()
    }
  }

  expect slow.is_halted or cycle == 150
}
