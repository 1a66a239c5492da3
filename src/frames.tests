import random
import ./helpers { placed, tiny }
import ./hex
import ./run { Run }
import ./spec/model
import ./spec/timed { Climber, Timed }

fn frame_at(cycle: Int, listing: Str, letters: Str) -> Text {
  loaded = program.load(hex.parse(listing))
  var current = Run.new(loaded, placed(letters), none)
  var events = List<Event>()
  for _ in 0..cycle { events = current.step() }
  Layout.new(loaded).frame(current.machine, events).trim_end()
}

test "a frame shows both streams, and what passed between them" {
  expect frame_at(3, tiny, ".A.M") == """
    cycle 3
      registers (all zero)
      4 M  │                                        │
      3 .  ↑ 0 set r1, 5         done r1=5          │
      2 A  │                                        │
      1 .  ↑ 1 add r1, r1, r1    ready              │                        takes r1=5, cancels r1=5
      fetcher  fetches 1
    """

  expect frame_at(6, tiny, ".A.M") == """
    cycle 6
      registers (r1=5)  sends r0=0 r1=5 turn
      4 M  ↑ 1 add r1, r1, r1    done r1=10         ↓ r0=0 r1=10 turn        replaces r1=5 with 10
      3 .  │                                        │
      2 A  ↑ 2 store r1, [r0+8]  needs r0 turn      ↓ r1=10
      1 .  │                                        │
      fetcher
    """
}

test "a wrong guess is seen to flush the instruction behind the branch" {
  skip = "31000002 01100005"  // jeq r0, r0, 2; set r1, 5
  expect frame_at(2, skip, "MA").contains("↓ r0=0 goto 2            takes r0=0, executes")
  expect frame_at(3, skip, "MA") == """
    cycle 3
      registers (all zero)  retires 0
      2 A  │                                     │
      1 M  │                                     ↓ r0=0 goto 2            flushes 1
      fetcher  fetches 1
    """
  expect frame_at(4, skip, "MA").ends_with("fetcher  starts again from 2")
}

fn state_of(climber: Climber) -> Text {
  if climber.is_done {
    return "done" + (climber.target.map(register => " r{register}={climber.value}") else "")
  }

  cycles = climber.cycles()
  if climber.worked > 0 { return "working {min(climber.worked, cycles)}/{cycles}" }
  if climber.lacks().is_empty() { "ready" } else { "needs {climber.lacks().join(" ")}" }
}

fn expected_frame(loaded: Program, slow: Timed, cycle: Int) -> Text {
  set = List.filled_by(16, register => register).filter(register => slow.registers[register] != 0)
  registers = set.map(register => "r{register}={slow.registers[register]}").join(" ")
  var frame = "cycle {cycle}\n"
  frame.add("registers ({if set.is_empty() { "all zero" } else { registers }}) {slow.file_note}\n")
  for at, place in reverse slow.places {
    climbing = place.climber.map(climber => {
      assembly = loaded.instruction_at(u16(climber.address)).assembly()
      "↑ {climber.address} {assembly} {state_of(climber)}"
    })

    falling = if place.bundle.words().is_empty() { "│" } else { "↓ {place.bundle.words()}" }
    frame.add(
      "{at + 1} {Char(place.letter)} {climbing else "│"} {falling} {place.notes.join(", ")}\n"
    )
  }

  frame + "fetcher {slow.fetcher_note}"
}

fn without_padding(frame: Str) -> List<Text> {
  frame.trim_end().lines().map(line => line.words().list().join(" "))
}

// Returns the column of the falling stream in each stage's row.
fn result_columns(frame: Str) -> List<Int> {
  rows = frame.trim_end().lines()
  rows[2..rows.size - 1].map(row => {
    row.char_list().find_last_where(sign => sign is '↓' | '│')
      else panic("each row has both streams")
  })
}

test "the streams line up, however long the addresses and the instructions are" {
  listing = each("", "3000000a {"00000000 ".repeat(9)} 21ffffff 01100001")
  columns = result_columns(frame_at(each(1..12), listing, "A........M"))
  expect columns.size == 10 and columns.min() == columns.max()
}

test "each frame says what the timed model did in that cycle" (seed: u64) {
  var rng = random.new(seed)
  code = model.random_program(edit rng)
  letters = model.random_placement(edit rng)
  loaded = program.load(code)
  layout = Layout.new(loaded)
  var current = Run.new(loaded, placed(letters), 150)
  var slow = Timed.new(code, letters)
  while not current.is_over() {
    events = current.step()
    slow.tick()
    expect without_padding(layout.frame(current.machine, events))
      == without_padding(expected_frame(loaded, slow, current.machine.cycle))
  }
}
