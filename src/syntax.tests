fn expect_reads_back(bytes: [u8]) {
  decoded = instruction.decode(bytes) catch _ { return }
  expect parse(decoded.assembly()).statement
    == :instruction(none, Instruction { ..decoded, number: 0 }, :number(decoded.number))
}

test "an instruction reads back from its listing, whatever its registers" {
  for opcode in Opcode.all {
    for registers in 0..256 {
      for z in 0..16 { expect_reads_back([opcode.code, u8(registers), 0, u8(z)]) }
    }
  }
}

test "an instruction reads back from its listing, whatever its number" {
  start = each(0x01_f0, 0x02_12, 0x20_34, 0x21_56, 0x30_00, 0x31_78, 0x32_9a, 0x33_bc)
  for number in 0..65536 { expect_reads_back(u32(start * 65536 + number).be_bytes()) }
}

// Returns the instruction as `list` prints it, or what's wrong with it.
fn reread(code: Str) -> Text {
  parsed = parse(code) catch e { return "{e}" }
  :instruction(_, written, :number(number)) = parsed.statement else return ""
  Instruction { ..written, number }.assembly()
}

expect parse(each("", " \t ")) == Parsed { label: none, statement: :nothing }

expect parse(each(" 12  halt", "0xc\thalt")).statement
  == :instruction(12, Instruction { opcode: :halt }, :number(0))

expect reread(each("load r2,[r1]", "\tload\tr2 , [ r1 + 0 ] ", "load r2, [r1-0]"))
  == "load r2, [r1+0]"

expect reread("store r2, [r1{each("-2", " - 2", "+-2", "-0x2", "+0xfffe")}]")
  == "store r2, [r1+65534]"

expect reread("load r2, [r1-65535]") == "load r2, [r1+1]"

expect reread("jump {each("65535", "-1", "- 1", "0xffff", "0xFfFF", "0x00ffff")}") == "jump 65535"
expect reread("jump {each("32768", "-32768")}") == "jump 32768"
expect reread("jump {each("010", "0xa", "0".repeat(100) + "10")}") == "jump 10"

expect parse(each("[7]=5,0,-1", " [ 0x7 ] = 5 ,\t0 , 0xffff ")).statement
  == :words(7, [:number(5), :number(0), :number(65535)])

expect parse("[-1] = 1").statement == :words(65535, [:number(1)])

test "a number is decimal from -32768 to 65535, or hex up to 0xffff" {
  number = each(
    "65536",
    "-32769",
    "0x10000",
    "-0x1",
    "0x",
    "0X1",
    "0xg",
    "1_0",
    "1.0",
    "-",
    "9".repeat(30),
  )
  expect reread("set r1, {number}")
    == "expected a number from -32768 to 65535, but found \"{number}\""
}

test "a register is written as in a listing" {
  name = each("r16", "r256", "r01", "r00", "R1", "r", "1")
  expect reread("add r1, r2, {name}") == "expected a register from r0 to r15, but found \"{name}\""
}

test "a name has letters, digits and underscores, and isn't like a number or a register" {
  name = each("a", "_", "Top_2", "halt", "r", "R1", "r1x", "r_1", "x0")
  expect parse(" {name}\t:[0]={name}")
    == Parsed { label: name, statement: :words(0, [:label(name)]) }

  wrong = each("1a", "7", "r1", "r16", "r01", "r{"9".repeat(30)}", "a.b", "a-b", "a b", "é")
  expect reread("{wrong}: halt") == "expected a label's name, but found \"{wrong}\""
}

test "a mistake says what was expected and what was there" {
  (code, wanted, found) = each(
    ("HALT", "an instruction", "\"HALT\""),
    ("setr1, 5", "an instruction", "\"setr1\""),
    ("halt\u{c}", "an instruction", "\"halt\u{c}\""),
    ("\u{feff}halt", "an instruction", `"\u{feff}halt"`),
    ("jump\u{a0}0", "an instruction", `"jump\u{a0}0"`),
    ("7", "an instruction", "nothing"),
    ("0halt", "a number from -32768 to 65535", "\"0halt\""),
    ("halt r1", "the end of the line", "\"r1\""),
    ("jump 1,", "the end of the line", "\",\""),
    ("set r1 5", "\",\"", "\"5\""),
    ("add r1, r2,", "a register from r0 to r15", "nothing"),
    ("load r1, r2", "\"[\"", "\"r2\""),
    ("load r1, [8]", "a register from r0 to r15", "\"8\""),
    ("load r1, [r2+8", "\"]\"", "nothing"),
    ("[1] 2", "\"=\"", "\"2\""),
    ("set r1, +5", "a number or a label", "\"+\""),
    ("[1] =", "a number or a label", "nothing"),
    ("[1] = 2,", "a number or a label", "nothing"),
    ("[1] = 2 3", "the end of the line", "\"3\""),
    ("0 [1] = 2", "an instruction", "\"[\""),
    (": halt", "a label's name", "nothing"),
    ("0 top: halt", "a label's name", "\"0 top\""),
    ("top: 0 halt", "an instruction", "\"0\""),
    ("top: next: halt", "an instruction", "\"next:\""),
    ("jump top+1", "the end of the line", "\"+\""),
    ("set r1, r2", "a number or a label", "\"r2\""),
    ("set r1, -xs", "a number from -32768 to 65535", "\"-xs\""),
    ("load r1, [r2-xs]", "a number from -32768 to 65535", "\"xs\""),
    ("[xs] = 1", "a number from -32768 to 65535", "\"xs\""),
  )
  expect reread(code) == "expected {wanted}, but found {found}"
}
