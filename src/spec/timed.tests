// A slow model of the pipeline that says what happens in each cycle. It's written from README.md
// and NOTES.md, and calls nothing of the emulator's. Where the emulator sweeps along the stages,
// this one makes all of a cycle's decisions before anything moves.

import ./model { Model }

pub data Climber {
  address: Int,
  opcode: Int,
  number: Int,
  sources: List<Int>,
  target: Int?,
  operands: Map<Int, Int> = Map(),
  has_turn: Bool = false,
  worked: Int = 0,
  is_done: Bool,
  value: Int = 0,
}

// A result is a register and its value.
pub data Bundle {
  results: List<(Int, Int)?> = [none, none],
  has_turn: Bool = false,
  redirect: Int? = none,
}

pub data Place {
  letter: u8,
  climber: Climber? = none,
  bundle: Bundle = Bundle {},
  // These say what happened here in the last cycle, in the words of `draw`.
  notes: List<Text> = [],
  is_unit_busy: Bool = false,
}

pub data Counts { retired: Int = 0, flushed: Int = 0, canceled: Int = 0, stalls: Int = 0 }

pub data Timed {
  places: List<Place>,
  // The plain machine stands in for the units. It has the memory, and is lent the operands.
  units: Model,
  registers: List<Int> = List.filled(16, 0),
  requests: List<Int> = [],
  is_turn_requested: Bool = false,
  next: Int? = 0,
  counts: Counts = Counts {},
  is_halted: Bool = false,
  file_note: Text = "",
  fetcher_note: Text = "",
}

pub fn Timed.new(code: [u8], letters: Str, memory: Map<Int, Int> = Map()) -> Timed {
  Timed { places: letters.bytes.map(letter => Place { letter }), units: Model { code, memory } }
}

pub fn Bundle.words(self) -> Text {
  var words = @results.filter_map(slot => slot.map(((register, value)) => "r{register}={value}"))
  if @has_turn { words.push("turn") }
  if @redirect is some(address) { words.push("goto {address}") }
  words.join(" ")
}

// The letters of the units that can execute it, and the cycles that they take.
table needs(opcode: Int) -> (Str, Int) {
  0x12         => ("A", 4)
  0x20 or 0x21 => ("M", 3)
  else         => ("Aa", 1)
}

fn Climber.runs_on(self, letter: u8) -> Bool { needs(@opcode).0.has(letter) }

pub fn Climber.cycles(self) -> Int { needs(@opcode).1 }

// Returns the names of what it has yet to collect.
pub fn Climber.lacks(self) -> List<Text> {
  var names = List<Text>()
  for register in @sources {
    if not @operands.has(register) { names.push_unique("r{register}") }
  }

  if @runs_on('M') and not @has_turn { names.push("turn") }
  names
}

fn Climber.is_branch(self) -> Bool { @opcode is 0x31..=0x33 }

fn Climber.guess(self) -> Int? {
  if @opcode == 0x00 { return none }
  is_taken = @opcode == 0x30 or (@is_branch() and @number <= @address)
  if is_taken { @number } else { @address + 1 }
}

fn Timed.read(self, address: Int) -> Climber {
  word = Int(@units.code.be32(4 * address) else 0)
  (opcode, x, y, number) = (word >> 24, (word >> 20) % 16, (word >> 16) % 16, word % 65536)
  sources: List<Int> = match opcode {
    0x02 | 0x20 => [y]
    0x10..=0x17 => [y, number]
    0x21 => [y, x]
    0x31..=0x33 => [x, y]
    else => []
  }

  target: Int? = if opcode is 0x01..=0x20 { x } else { none }
  Climber { address, opcode, number, sources, target, is_done: opcode is 0x00 | 0x30 }
}

fn Timed.is_last_unit(self, at: Int, climber: Climber) -> Bool {
  @places.find_last_where(place => climber.runs_on(place.letter)) == at
}

// Boundary `at` is the one below stage `at`, so the last is the one below the register file.
fn Timed.falls(self, at: Int) -> Bool {
  is_offered = if at == @places.size {
    @is_turn_requested or not @requests.is_empty()
  } else {
    @places[at].bundle != Bundle {}
  }

  is_offered and (at == 0 or @places[at - 1].bundle == Bundle {})
}

fn Timed.rises(self, at: Int) -> Bool {
  if @falls(at) or @places.get(at)?.climber is not none { return false }
  if at == 0 { return @next is not none }
  climber = @places[at - 1].climber else return false
  climber.is_done or (climber.worked == 0 and not @is_last_unit(at - 1, climber))
}

pub fn Timed.tick(edit self) {
  size = @places.size
  falls = List.filled_by(size + 1, at => @falls(at))
  rises = List.filled_by(size + 1, at => @rises(at))

  // These are what cross each boundary.
  var bundles = List.filled(size + 1, Bundle {}), climbers = List<Climber?>.filled(size + 1, none)
  @file_note = ""
  @fetcher_note = ""
  for at, edit place in @places {
    place.notes.clear()
    place.is_unit_busy = false
    if falls[at] { bundles[at] = replace(edit place.bundle, Bundle {}) }
    if rises[at + 1] { climbers[at + 1] = place.climber.take() }
  }

  if falls[size] { bundles[size] = @answer() }
  if climbers[size] is some(climber) { @retire(climber) }
  if rises[0] { climbers[0] = @fetch() }
  if bundles[0].redirect is some(address) {
    @next = address
    @fetcher_note = "starts again from {address}"
  }

  for at, edit place in @places {
    if falls[at + 1] { place.bundle = bundles[at + 1] }
    if rises[at] { place.climber = climbers[at] }
    if falls[at + 1] or rises[at] { place.compare(edit @counts) }
  }

  for at in 0..size { @work(at) }
}

fn Timed.answer(edit self) -> Bundle {
  var bundle = Bundle { has_turn: @is_turn_requested }
  for slot in 0..min(2, @requests.size) {
    register = @requests.remove(0)
    bundle.results[slot] = (register, @registers[register])
  }

  @is_turn_requested = false
  @file_note = "sends {bundle.words()}"
  bundle
}

fn Timed.retire(edit self, climber: Climber) {
  if climber.target is some(register) { @registers[register] = climber.value }
  @is_halted = climber.opcode == 0x00
  @counts.retired += 1
  @file_note = "retires {climber.address}"
}

fn Timed.fetch(edit self) -> Climber {
  climber = @read(@next else panic("nothing rises from a fetcher that has stopped"))
  for register in climber.sources { @requests.push_unique(register) }
  if climber.runs_on('M') { @is_turn_requested = true }
  @next = climber.guess()
  @fetcher_note = "fetches {climber.address}"
  climber
}

fn Place.compare(edit self, edit counts: Counts) {
  edit climber = @climber else return
  if @bundle.redirect is not none {
    @notes.push("flushes {climber.address}")
    @climber = none
    counts.flushed += 1
    return
  }

  for edit slot in @bundle.results {
    (register, value) = slot else continue
    if climber.sources.has(register) and not climber.operands.has(register) {
      climber.operands[register] = value
      @notes.push("takes r{register}={value}")
    }

    if climber.target == register {
      obsolete = "r{register}={value}"
      @notes.push(
        if climber.is_done {
          "replaces {obsolete} with {climber.value}"
        } else {
          "cancels {obsolete}"
        }
      )
      slot = if climber.is_done { (register, climber.value) } else { none }
      counts.canceled += 1
    }
  }

  if @bundle.has_turn and not climber.is_done and (climber.runs_on('M') or climber.is_branch()) {
    climber.has_turn = true
    @bundle.has_turn = false
    @notes.push("takes the turn")
  }
}

fn Timed.work(edit self, at: Int) {
  is_last = @places[at].climber is some(here) and @is_last_unit(at, here)
  edit place = @places[at]
  edit climber = place.climber else return
  if climber.is_done or not climber.runs_on(place.letter) { return }
  if not climber.lacks().is_empty() {
    if is_last {
      @counts.stalls += 1
      place.notes.push("stalls")
    }

    return
  }

  place.is_unit_busy = true
  climber.worked += 1
  if climber.worked < climber.cycles() { return }

  room = place.bundle.results.find_where(slot => slot is none)
  if climber.target is not none and room is none {
    place.notes.push("waits for room")
    return
  }

  place.notes.push("executes")
  for register, value in climber.operands { @units.registers[register] = value }
  @units.next = climber.address
  climber.value = @units.step().written else 0
  climber.is_done = true
  if climber.target is some(register) and room is some(slot) {
    place.bundle.results[slot] = (register, climber.value)
  }

  if @units.next != climber.guess() { place.bundle.redirect = @units.next }
  if replace(edit climber.has_turn, false) { place.bundle.has_turn = true }
}
