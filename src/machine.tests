import random
import ./arrangements
import ./flight { Binding }
import ./helpers { example, placed }
import ./hex
import ./spec/model { Model, Step }

// Returns the registers that a program leaves, or none if it doesn't halt soon.
fn registers_after(listing: [u8]) -> List<Word>? {
  loaded = program.load(hex.parse(listing))
  var machine = Machine.new(loaded, placed(each("AM", "MA", "A..M..", "..M..A", "MAMA.A.M")))
  for _ in 0..1000 {
    machine.tick(_ => {})
    if machine.is_halted { return copy machine.pipeline.registers[..] }
  }

  none
}

test "the examples give their answers" {
  expect registers_after(example("gcd.hex"))?.get(1) == 21
  expect registers_after(example("squares.hex"))?.get(3) == 2870
  expect registers_after(example("fibonacci.hex"))?.get(3) == 144
}

test "an empty program halts" { expect registers_after("") == List.filled(16, Word(0)) }

test "a store and a halt on a wrong path do nothing" {
  // set r1, 7; jeq r0, r0, 4; store r1, [r0+0]; halt; load r2, [r0+0]; set r3, 1
  registers = registers_after("01100007 31000004 21100000 00000000 20200000 01300001")
  expect registers is some([_, 7, 0, 1, ..])
}

test "a lone halt takes a cycle for each stage, and one to retire" {
  loaded = program.load([])
  var machine = Machine.new(loaded, placed("A..M"))
  while not machine.is_halted {
    machine.tick(_ => {})
  }

  expect machine.cycle == 5
}

// Returns the events of each cycle of a short run.
fn events_of(listing: [u8], letters: Str, cycles: Int) -> List<List<Event>> {
  loaded = program.load(hex.parse(listing))
  var machine = Machine.new(loaded, placed(letters)), all = List<List<Event>>()
  while not machine.is_halted and machine.cycle < cycles {
    var events = List<Event>()
    machine.tick(event => events.push(event))
    all.push(events)
  }

  all
}

test "a unit takes the cycles that README.md gives for each opcode" {
  (code, cycles) = each(
    ("01", 1),
    ("02", 1),
    ("10", 1),
    ("11", 1),
    ("12", 4),
    ("13", 1),
    ("14", 1),
    ("15", 1),
    ("16", 1),
    ("17", 1),
    ("20", 3),
    ("21", 3),
    ("31", 1),
    ("32", 1),
    ("33", 1),
  )

  // It rises twice, meets its operands in the top stage, and is worked on from that cycle.
  events = events_of("{code}000001", if code is "20" | "21" { "AM" } else { "MA" }, 20)
  started = events.find_where(cycle => cycle.any(event => event is :in_stage(1, _)))
  executed = events.find_where(cycle => cycle.any(event => event is :in_stage(1, :executed(_))))
  expect started == 1 and executed == cycles
}

test "the fetcher guesses that a branch is taken if it goes backward or to itself" {
  (destination, guess) = each((0, 0), (1, 1), (2, 2), (3, 2))
  listing = "01100005 {each("31", "32", "33")}00000{destination} 00000000"
  fetches =
    events_of(listing, "M.....A", 5).flat_map(events => events.filter(e => e is :fetched(_)))
  expect fetches == [:fetched(0), :fetched(1), :fetched(u16(guess))]
}

// Returns the registers in each packet that the register file sends.
fn answers(listing: [u8], letters: Str) -> List<List<Register>> {
  events_of(listing, letters, 100).flat_map(events => events.filter_map(event => {
    :sent(packet) = event else return none
    [packet.first, packet.second].filter_map(slot => slot?.register)
  }))
}

// In these two, the first add waits for room in the top stage, so the requests back up.
test "the register file answers the two oldest requests" {
  // set r15, 1; add r14, r1, r2; add r14, r4, r3; store r5, [r6+0]
  expect answers("01f00001 10e10002 10e40003 21560000", ".MA") == [[1, 2], [4, 3], [6, 5]]
}

test "a register is never in the queue of requests twice" {
  // set r15, 1; add r14, r1, r2; add r14, r3, r4; add r14, r3, r5
  expect answers("01f00001 10e10002 10e30004 10e30005", ".MA") == [[1, 2], [3, 4], [5]]
  expect events_of(example("squares.hex"), "....AM", 1000).size == 257
}

test "a request is still answered after a redirect has reached the fetcher" {
  // set r15, 1; jeq r0, r0, 4; add r14, r1, r2; add r14, r3, r4
  events = events_of("01f00001 31000004 10e10002 10e30004", ".MA", 9)
  expect events[7].has(:redirected(4))
  expect events[8].any(event => event is :sent(packet) and packet.first?.register == 3)
}

fn step_of(retired: Flight) -> Step {
  Step {
    address: retired.address,
    operands: [retired.left, retired.right].filter_map(operand => operand.map(word => Int(word))),
    written: retired.instruction.target.map(_ => Int(retired.value)),
  }
}

// If an instruction climbed out of a stage, no packet fell into that stage in the same cycle.
fn expect_no_passing(before: Pipeline, after: Pipeline) {
  for at in 0..before.stages.size {
    was = before.stages[at]
    now = after.stages[at]
    if was.flight is not none and now.flight is none and now.packet.redirect is none {
      expect not was.packet.is_empty() or now.packet.is_empty()
    }
  }
}

// Whether an instruction leaves a stage follows from how that stage and the next began the cycle.
fn expect_local_decisions(before: Pipeline, after: Pipeline, letters: Str) {
  for at in 0..before.stages.size - 1 {
    flight = before.stages[at].flight else continue
    above = before.stages[at + 1]
    packet_falls = before.stages[at].packet.is_empty() and not above.packet.is_empty()
    can_wait = flight.cycles_worked == 0 and has_unit_for(letters[at + 1..], flight)
    rises = (flight.is_executed or can_wait) and above.flight is none and not packet_falls
    is_flushed = packet_falls and above.packet.redirect is not none
    expect after.stages[at].flight?.address
      == if rises or is_flushed { none } else { flight.address }
  }
}

// So does whether a packet leaves: it falls just if the stage below began the cycle without one.
// All that can change it there is the instruction that it lands beside.
fn expect_local_packets(before: Pipeline, after: Pipeline) {
  for at, now in after.stages {
    was = before.stages[at].packet
    stays = at > 0 and not before.stages[at - 1].packet.is_empty()
    expected = if not was.is_empty() {
      if stays { was } else { Packet {} }
    } else {
      before.stages.get(at + 1)?.packet else continue  // The top stage's is the register file's.
    }

    target = now.flight?.instruction.target
    expect results_except(now.packet, target) == results_except(expected, target)
    if now.flight is none { expect now.packet == expected }
  }
}

fn results_except(packet: Packet, target: Register?) -> List<Binding?> {
  [packet.first, packet.second].map(slot => if slot?.register == target { none } else { slot })
}

fn has_unit_for(letters: Str, flight: Flight) -> Bool {
  match flight.instruction.opcode {
    :load | :store => letters.has('M')
    :mul => letters.has('A')
    else => letters.has('A') or letters.has('a')
  }
}

// This goes by the placement's text, and not by what the stages were told.
fn expect_none_past_its_units(after: Pipeline, letters: Str) {
  for at, holder in after.stages {
    if holder.flight is some(flight) and not flight.is_executed {
      expect has_unit_for(letters[at..], flight)
    }
  }
}

// Runs both until the program halts, or has shown that it loops.
fn expect_same_as_model(code: [u8], letters: Str, memory: Map<Int, Int> = Map()) {
  loaded = program.load_with_data(code, memory)
  var machine = Machine.new(loaded, placed(letters)), plain = Model { code, memory }
  var retired_count = 0, last_retirement = 0
  while not plain.is_halted and retired_count < 100 {
    before = machine.pipeline
    var retired = List<Step>()
    machine.tick(event => if event is :retired(flight) { retired.push(step_of(flight)) })
    expect_no_passing(before, machine.pipeline)
    expect_local_decisions(before, machine.pipeline, letters)
    expect_local_packets(before, machine.pipeline)
    expect_none_past_its_units(machine.pipeline, letters)

    for step in retired {
      expect step == plain.step()
      retired_count += 1
      last_retirement = machine.cycle
    }

    expect machine.pipeline.registers.map(word => Int(word)) == plain.registers
    expect machine.is_halted == plain.is_halted
    expect machine.cycle - last_retirement < 10 * letters.size + 10  // It never gets stuck.
  }

  if plain.is_halted {
    for cell, word in plain.memory { expect machine.memory[cell] == word }
    expect machine.memory.count(word => word != 0) == plain.memory.count((_, word) => word != 0)
  }
}

test "any program on any placement does what the plain machine does" (seed: u64) {
  var rng = random.new(seed)
  for _ in 0..20 {
    code = model.random_program(edit rng)
    for _ in 0..3 { expect_same_as_model(code, model.random_placement(edit rng)) }
  }
}

test "whatever the data, any placement does what the plain machine does from it" (seed: u64) {
  var rng = random.new(seed)
  for _ in 0..10 {
    code = model.random_program(edit rng)
    expect_same_as_model(code, model.random_placement(edit rng), model.random_data(edit rng))
  }
}

test "the examples do what the plain machine does, on every placement of five stages" {
  letters = [".", "A", "M"]
  for number in 0..243 {
    text = [1, 3, 9, 27, 81].map(place => letters[number / place % 3]).join("")
    if text.has('A') and text.has('M') {
      expect_same_as_model(hex.parse(example("gcd.hex")), text)
      expect_same_as_model(hex.parse(example("fibonacci.hex")), text)
    }
  }
}

test "a store behind a slow branch waits to learn that it's on a wrong path" {
  // set r1, 7; mul r2, r1, r1; mul r2, r2, r2; jne r2, r0, 5; store r1, [r0+0]; halt
  code = hex.parse("01100007 12210001 12220002 32200005 21100000 00000000")
  for arrangement in arrangements.of(placed("AAM.....")) {
    expect_same_as_model(code, arrangement.text())
  }
}

// One fetch of an instruction. A writer is a position among the fetches, or none if there's none.
data Fetch { target: Register?, left_writer: Int?, right_writer: Int?, value: Word? = none }

// `path` has the fetches that led up to this one, and `turning` the branches among them whose
// redirects are still coming down.
data History { fetches: List<Fetch> = [], path: List<Int> = [], turning: List<Int> = [] }

fn History.writer_of(self, source: Register?) -> Int? {
  register = try source
  @path.last_where(earlier => @fetches[earlier].target == register)
}

fn History.follow_fetcher(edit self, loaded: Program, event: Event) {
  if event is :fetched(address) {
    fetched = loaded.instruction_at(address)
    @fetches.push(Fetch {
      target: fetched.target,
      left_writer: @writer_of(fetched.left),
      right_writer: @writer_of(fetched.right),
    })

    @path.push(@fetches.size - 1)
  } else if event is :redirected(_) {
    branch = @turning.max() else panic("a redirect comes from a branch")
    @turning.retain(other => other != branch)
    @path.retain(earlier => earlier <= branch)
  }
}

fn History.expect_from(self, writer: Int?, operand: Word?) {
  if operand is none { return }
  expect operand == if writer is some(at) { @fetches[at].value } else { 0 }
}

// The proof leaves out an instruction that's about to be flushed, but the pictures show its
// operands.
test "on a wrong path too, each operand is from the latest earlier writer" (seed: u64) {
  var rng = random.new(seed)
  loaded = program.load(model.random_loop(edit rng, 5))
  var machine = Machine.new(loaded, placed(model.random_placement(edit rng, 40)))
  var history = History {}, in_stage = List<Int?>.filled(machine.pipeline.stages.size, none)
  while not machine.is_halted and machine.cycle < 1000 {
    machine.tick(event => history.follow_fetcher(loaded, event))

    // A stage keeps its instruction, or if it had none, takes the one below.
    stages = machine.pipeline.stages
    in_stage = List.filled_by(stages.size, at => {
      below = if at == 0 { history.path.last() } else { in_stage[at - 1] }
      if stages[at].flight is none { none } else { in_stage[at] else below }
    })

    for at, holder in stages {
      flight = holder.flight else continue
      fetch = in_stage[at] else panic("every instruction was fetched")
      history.expect_from(history.fetches[fetch].left_writer, flight.left)
      history.expect_from(history.fetches[fetch].right_writer, flight.right)
      if flight.is_executed { history.fetches[fetch].value = flight.value }
      if holder.packet.redirect is not none { history.turning.push_unique(fetch) }
    }
  }
}
