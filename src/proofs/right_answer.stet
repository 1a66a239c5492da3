// Why a machine that halts has the answer of one instruction at a time.

part of machine

// Nothing follows a halt, so by then no store is left to retire.
pub proof fn halts_with_answer(machine: Machine) {
  claim machine.is_halted == machine.has_answer_to(machine.program)

  route_ends(machine.pipeline.stages, machine.next_address)
}
