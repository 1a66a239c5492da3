import random
import ./flight { Packet }
import ./hex
import ./model
import ./timed { Bundle, Counts, Timed }

const examples = embed "../examples/"

fn placed(letters: Str) -> Placement {
  Placement.read(letters) else panic("a test's placement is valid")
}

fn bundle_of(packet: Packet) -> Bundle {
  slots = [packet.first, packet.second]
  Bundle {
    results: slots.map(slot => slot.map(binding => (Int(binding.register), Int(binding.value)))),
    has_turn: packet.has_turn,
    redirect: packet.redirect.map(address => Int(address)),
  }
}

fn counts_of(tally: Tally) -> Counts {
  Tally { retired, flushed, canceled, stalls } = tally
  Counts { retired, flushed, canceled, stalls }
}

// After every cycle, each instruction and each result is where the timed model has it.
fn expect_same_timing(code: [u8], letters: Str, max_cycles: Int) {
  loaded = program.load(code)
  var drawn = Run.new(loaded, placed(letters), max_cycles), slow = Timed.new(code, letters)
  var cycles = 0
  while not slow.is_halted and cycles < max_cycles {
    expect not drawn.is_over()
    _ = drawn.step()
    slow.tick()
    cycles += 1

    for at, holder in drawn.machine.pipeline.stages {
      place = slow.places[at]
      expect holder.flight.map(flight => (Int(flight.address), flight.is_executed))
        == place.climber.map(climber => (climber.address, climber.is_done))
      expect bundle_of(holder.packet) == place.bundle
    }

    expect counts_of(drawn.tally) == slow.counts
  }

  // `run`, `compare` and `rank` don't go a step at a time.
  var undrawn = Run.new(loaded, placed(letters), max_cycles)
  undrawn.finish()
  expect drawn.is_over() and drawn.summary() == undrawn.summary()
  expect undrawn.machine.cycle == cycles and undrawn.machine.is_halted == slow.is_halted
}

test "any program on any placement keeps time with the timed model" (seed: u64) {
  var rng = random.new(seed)
  for _ in 0..10 {
    expect_same_timing(model.random_program(edit rng), model.random_placement(edit rng), 300)
  }
}

test "the examples keep time with the timed model" {
  for (_, text) in examples {
    expect_same_timing(hex.parse(text), each("AM", "MA", "....AM", "M....A", "AMA.MA.."), 1000)
  }
}
