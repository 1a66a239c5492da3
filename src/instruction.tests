fn disassemble(bytes: u32) -> Text { decode(bytes.be_bytes()).assembly() }

expect disassemble(0x00_00_0000) == "halt"
expect disassemble(0x01_f0_ffff) == "set r15, 65535"
expect disassemble(0x02_12_fffe) == "addi r1, r2, -2"
expect disassemble(0x12_ab_000f) == "mul r10, r11, r15"
expect disassemble(0x20_34_0102) == "load r3, [r4+258]"
expect disassemble(0x21_34_0005) == "store r3, [r4+5]"
expect disassemble(0x30_00_0007) == "jump 7"
expect disassemble(0x33_56_0002) == "jlt r5, r6, 2"

expect disassemble(0xff_00_0000) fails Malformed.unknown_opcode
expect disassemble(each(0x00_10_0000, 0x00_00_0001)) fails Malformed.unused_field
expect disassemble(each(0x01_11_0000, 0x30_01_0000)) fails Malformed.unused_field
expect disassemble(each(0x10_12_0010, 0x10_12_0100)) fails Malformed.no_such_register

test "no two opcodes share a code" {
  expect Set.of(Opcode.all.map(opcode => opcode.code)).size == Opcode.all.size
}
