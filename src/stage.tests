import ./instruction { Register, Word, decode }

const add_r1_r2_r3: u32 = 0x10_12_0003
const add_r1_r1_r1: u32 = 0x10_11_0001
const load_r1: u32 = 0x20_12_0004
const jeq_r1_r2_to_9: u32 = 0x31_12_0009

fn fetched(bytes: u32) -> Flight { Flight.new(5, decode(bytes.be_bytes())) }

fn carrying(register: Register, value: Word) -> Packet {
  Packet { first: Binding { register, value } }
}

// It makes no difference which of the two arrives first, so a test that calls this tries both.
fn meeting(flight: Flight, packet: Packet) -> Stage {
  var stage = Stage {}
  if each(true, false) {
    stage.accept_flight(flight, _ => {})
    stage.accept_packet(packet, _ => {})
  } else {
    stage.accept_packet(packet, _ => {})
    stage.accept_flight(flight, _ => {})
  }

  stage
}

test "an instruction copies the operands that it needs, and the results go on" {
  packet = Packet { ..carrying(3, 30), second: Binding { register: 2, value: 20 } }
  flight = fetched(add_r1_r2_r3)
  expect meeting(flight, packet)
    == Stage { flight: Flight { ..flight, left: 20, right: 30 }, packet }
}

test "an instruction reads the old value of its target before it cancels it" {
  flight = fetched(add_r1_r1_r1)
  expect meeting(flight, carrying(1, 7)) == Stage { flight: Flight { ..flight, left: 7, right: 7 } }
}

test "an executed instruction puts its own value in place of the obsolete one" {
  flight = Flight { ..fetched(add_r1_r1_r1), left: 4, right: 4, is_executed: true, value: 8 }
  expect meeting(flight, carrying(1, 4)) == Stage { flight, packet: carrying(1, 8) }
}

test "a load or a branch holds up the turn until it has been executed" {
  turn = Packet { has_turn: true }
  flight = fetched(each(load_r1, jeq_r1_r2_to_9))
  expect meeting(flight, turn) == Stage { flight: Flight { ..flight, has_turn: true } }

  executed = Flight { ..flight, is_executed: true }
  expect meeting(executed, turn) == Stage { flight: executed, packet: turn }
}

test "arithmetic lets the turn past" {
  expect meeting(fetched(add_r1_r2_r3), Packet { has_turn: true }).packet.has_turn
}

test "a redirect flushes the instruction, which leaves the results alone" {
  packet = Packet { ..carrying(1, 7), redirect: 9 }
  expect meeting(fetched(add_r1_r1_r1), packet) == Stage { packet }
}
