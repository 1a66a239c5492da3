import random
import ./arrangements
import ./flight { Packet }
import ./helpers { example, hex_examples, placed }
import ./hex
import ./spec/model { Model }
import ./spec/timed { Bundle, Counts, Timed }

fn bundle_of(packet: Packet) -> Bundle {
  slots = [packet.first, packet.second]
  Bundle {
    results: slots.map(slot => slot.map(binding => (Int(binding.register), Int(binding.value)))),
    has_turn: packet.has_turn,
    redirect: packet.redirect.map(address => Int(address)),
  }
}

fn counts_of(current: Run) -> Counts {
  Tally { flushed, canceled, stalls } = current.tally
  Counts { retired: current.machine.retired, flushed, canceled, stalls }
}

// After every cycle, each instruction and each result is where the timed model has it.
fn expect_same_timing(code: [u8], letters: Str, max_cycles: Int, memory: Map<Int, Int> = Map()) {
  loaded = program.load_with_data(code, memory)
  var drawn = Run.new(loaded, placed(letters), max_cycles), slow = Timed.new(code, letters, memory)
  var cycles = 0
  while not slow.is_halted and cycles < max_cycles {
    expect not drawn.is_over()
    _ = drawn.step()
    slow.tick()
    cycles += 1

    for at, holder in drawn.machine.pipeline.stages {
      place = slow.places[at]
      expect holder.flight.map(flight => (Int(flight.address), flight.is_executed))
        == place.climber.map(climber => (climber.address, climber.is_done))
      expect bundle_of(holder.packet) == place.bundle
    }

    expect counts_of(drawn) == slow.counts
  }

  // `run`, `compare` and `rank` don't go a step at a time.
  var undrawn = Run.new(loaded, placed(letters), max_cycles)
  undrawn.finish()
  expect drawn.is_over() and drawn.summary() == undrawn.summary()
  expect undrawn.machine.cycle == cycles and undrawn.machine.is_halted == slow.is_halted
}

test "any program on any placement keeps time with the timed model" (seed: u64) {
  var rng = random.new(seed)
  for _ in 0..10 {
    expect_same_timing(model.random_program(edit rng), model.random_placement(edit rng), 300)
  }
}

test "data takes no cycles, so a program with data keeps time with the timed model" (seed: u64) {
  var rng = random.new(seed)
  code = model.random_loop(edit rng, 2)
  expect_same_timing(code, model.random_placement(edit rng), 300, model.random_data(edit rng))
}

test "the hex examples keep time with the timed model" {
  for text in hex_examples() {
    expect_same_timing(hex.parse(text), each("AM", "MA", "....AM", "M....A", "AMA.MA.."), 1000)
  }
}

test "a deep pipeline keeps time with the timed model" (seed: u64) {
  var rng = random.new(seed)
  expect_same_timing(model.random_loop(edit rng, 5), model.random_placement(edit rng, 40), 400)
}

// The program halts, and no instruction waits to retire for more than ten cycles a stage.
fn expect_same_ending(code: [u8], letters: Str) {
  var plain = Model { code }, count = 0
  while not plain.is_halted {
    _ = plain.step()
    count += 1
    expect count < 100_000
  }

  loaded = program.load(code)
  var current = Run.new(loaded, placed(letters), count * (10 * letters.size + 10))
  current.finish()
  expect current.machine.is_halted and current.machine.retired == count
  expect current.machine.pipeline.registers.map(word => Int(word)) == plain.registers
  for cell, word in plain.memory { expect current.machine.memory[cell] == word }
}

test "a long run on a deep pipeline finishes with the plain machine's answer" (seed: u64) {
  var rng = random.new(seed)
  expect_same_ending(model.random_loop(edit rng, 50), model.random_placement(edit rng, 40))
}

// A redirect only falls into a stage that has no packet, and the wrong path below it keeps making
// packets. If that could fill each gap as it opened, the run would go on forever.
test "a wrong path that loops can't keep its redirect from the fetcher" {
  // set r1, 1; mul r1, r1, r1; add r2, r1, r1; add r1, r1, r2; jne r1, r1, 1
  choices = ["01100001", "12110001", "10210001", "10110002", "32110001"]
  body = "{each(choices)} {each(choices)} {each(choices)}"

  // jeq r0, r0, 6; set r1, 1; the body; jump 1
  code = hex.parse("31000006 01100001 {body} 30000001")
  for letters in ["AAAAAAAAAAAM", "MAAAAAAAAAAA", "A.A.A.A.A.AM", "AAA........AM", "M......AAAAA"] {
    expect_same_ending(code, letters)
  }

  for letters in ["AaaaaaaaaaaM", "MaaaaaaaaaaA"] { expect_same_ending(code, letters) }
}

// Turns every instruction that has one opcode into another with the same fields.
fn with_opcode(code: [u8], from: u8, to: u8) -> List<u8> {
  List.filled_by(code.size, at => if at % 4 == 0 and code[at] == from { to } else { code[at] })
}

test "nothing works on a mul in an a, and it only stalls in the highest A" (seed: u64) {
  var rng = random.new(seed)
  loaded = program.load(with_opcode(model.random_loop(edit rng, 3), from: 0x10, to: 0x12))
  letters = model.random_placement(edit rng) + "a"
  var current = Run.new(loaded, placed(letters), 300)
  while not current.is_over() {
    for event in current.step() {
      :in_stage(at, happened) = event else continue
      if current.machine.pipeline.stages[at].flight?.instruction.opcode is not some(:mul) {
        continue
      }

      if happened is :worked | :blocked | :executed(_) { expect letters[at] == 'A' }
      if happened is :stalled { expect letters.find_last('A') == at }
    }
  }
}

test "a program with no mul runs the same, cycle for cycle, with a as with A" (seed: u64) {
  var rng = random.new(seed)
  code = with_opcode(model.random_loop(edit rng, 3), from: 0x12, to: 0x10)
  loaded = program.load_with_data(code, model.random_data(edit rng))
  letters = model.random_placement(edit rng, 20)
  var basic = Run.new(loaded, placed(letters), 300)
  var full = Run.new(loaded, placed(letters.replace("a", "A")), 300)
  while not full.is_over() {
    expect not basic.is_over() and basic.step() == full.step()
    expect basic.machine.pipeline.stages == full.machine.pipeline.stages
  }

  expect basic.is_over() and basic.summary().cut(' ').1 == full.summary().cut(' ').1
}

test "a program with a mul keeps time with the timed model, wherever the a and the A are" {
  code = hex.parse(example("squares.hex"))
  for arrangement in arrangements.of(placed("AaaM.")) {
    expect_same_timing(code, arrangement.text(), 1000)
  }
}
