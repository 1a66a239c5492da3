import ./helpers { placed }
import ./instruction { Address, Register, Word, decode }

const add_r1_r2_r3: u32 = 0x10_12_0003
const add_r1_r1_r1: u32 = 0x10_11_0001
const load_r1: u32 = 0x20_12_0004
const jeq_r1_r2_to_9: u32 = 0x31_12_0009

fn fetched(bytes: u32) -> Flight { Flight.new(5, decode(bytes.be_bytes())) }

fn carrying(register: Register, value: Word) -> Packet {
  Packet { first: Binding { register, value } }
}

// It makes no difference which of the two arrives first, so a test that calls this tries both.
fn meeting(flight: Flight, packet: Packet) -> Stage {
  var stage = Stage {}
  if each(true, false) {
    stage.accept_flight(flight, _ => {})
    stage.accept_packet(packet, _ => {})
  } else {
    stage.accept_packet(packet, _ => {})
    stage.accept_flight(flight, _ => {})
  }

  stage
}

test "an instruction copies the operands that it needs, and the results go on" {
  packet = Packet { ..carrying(3, 30), second: Binding { register: 2, value: 20 } }
  flight = fetched(add_r1_r2_r3)
  expect meeting(flight, packet)
    == Stage { flight: Flight { ..flight, left: 20, right: 30 }, packet }
}

test "an instruction reads the old value of its target before it cancels it" {
  flight = fetched(add_r1_r1_r1)
  expect meeting(flight, carrying(1, 7)) == Stage { flight: Flight { ..flight, left: 7, right: 7 } }
}

test "an executed instruction puts its own value in place of the obsolete one" {
  flight = Flight { ..fetched(add_r1_r1_r1), left: 4, right: 4, is_executed: true, value: 8 }
  expect meeting(flight, carrying(1, 4)) == Stage { flight, packet: carrying(1, 8) }
}

test "a load or a branch holds up the turn until it has been executed" {
  turn = Packet { has_turn: true }
  flight = fetched(each(load_r1, jeq_r1_r2_to_9))
  expect meeting(flight, turn) == Stage { flight: Flight { ..flight, has_turn: true } }

  executed = Flight { ..flight, is_executed: true }
  expect meeting(executed, turn) == Stage { flight: executed, packet: turn }
}

test "arithmetic lets the turn past" {
  expect meeting(fetched(add_r1_r2_r3), Packet { has_turn: true }).packet.has_turn
}

test "a redirect flushes the instruction, which leaves the results alone" {
  packet = Packet { ..carrying(1, 7), redirect: 9 }
  expect meeting(fetched(add_r1_r1_r1), packet) == Stage { packet }
}

const early_adder = placed("AMAM").sites[0]
const early_memory = placed("AMAM").sites[1]
const last_adder = placed("AMAM").sites[2]
const last_memory = placed("AMAM").sites[3]

// Works for a cycle, with 99 in word 10 of memory.
fn Stage.events_of_work(edit self, site: Site) -> List<Event> {
  var memory = Box.of([Word(0); 1 << 16]), events = List<Event>()
  memory[10] = 99
  @work(site, edit memory, event => events.push(event))
  events
}

test "an instruction that lacks an operand passes every unit but its last" {
  var stage = Stage { flight: fetched(add_r1_r2_r3) }
  expect stage.events_of_work(early_adder) == [] and stage.signals(early_adder).offers_flight
  expect stage.events_of_work(last_memory) == [] and stage.signals(last_memory).offers_flight
  expect stage.events_of_work(last_adder) == [:stalled]
  expect not stage.signals(last_adder).offers_flight
}

test "a load waits for the turn, works for three cycles, and gives the turn back" {
  var stage = Stage { flight: Flight { ..fetched(load_r1), left: 6 } }
  expect stage.events_of_work(last_memory) == [:stalled]

  stage.accept_packet(Packet { has_turn: true }, _ => {})
  for _ in 0..2 {
    expect stage.events_of_work(last_memory) == [:worked]
    expect not stage.signals(early_memory).offers_flight
  }

  expect stage.events_of_work(last_memory) is [:executed(_)]
  expect stage.packet == Packet { ..carrying(1, 99), has_turn: true }
  expect stage.signals(last_memory).offers_flight
}

test "a result waits for room in the packet" {
  full = Packet { ..carrying(2, 20), second: Binding { register: 3, value: 30 } }
  var stage = meeting(fetched(add_r1_r2_r3), full)
  expect stage.events_of_work(early_adder) == [:blocked]
  expect not stage.signals(early_adder).offers_flight
  expect stage.release_packet() == full
  expect stage.events_of_work(early_adder) is [:executed(_)]
  expect stage.packet == carrying(1, 50)
}

test "a branch sends a redirect only if it was guessed wrongly" {
  (right, redirect) = each<(Word, Address?)>((1, 9), (2, none))
  var stage = Stage { flight: Flight { ..fetched(jeq_r1_r2_to_9), left: 1, right } }
  expect stage.events_of_work(last_adder) is [:executed(_)]
  expect stage.packet == Packet { redirect }
}

test "when both could cross, the packet does" {
  climbing = Signals { offers_flight: true, has_flight: true, has_packet: false }
  falling = Signals { offers_flight: false, has_flight: false, has_packet: true }
  expect arbitrate(climbing, falling) == :packet_falls
  expect arbitrate(Signals { ..climbing, has_packet: true }, falling) == :flight_rises
  expect arbitrate(climbing, climbing) == :nothing
}
