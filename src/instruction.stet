// The instructions of the invented machine, and how they're read from bytes.
//
// The machine has 16 registers and 65,536 words of data memory, all of 16 bits. An instruction is
// four bytes:
//
//   byte 0      the opcode
//   byte 1      the registers x and y, with x in the high four bits
//   bytes 2, 3  the number n, with its high byte first, or else the register z
//
// A field that the instruction doesn't use has to be zero.

must not panic

pub const register_count = 16
pub const instruction_size = 4

pub type Word = u16
pub type Register = u8 where it < register_count
pub type Registers = [Word; register_count]
pub type Memory = [Word; 1 << 16]
pub type Address = u16  // This counts instructions, and not bytes.

// What an instruction needs a unit for.
pub type Job = arithmetic | multiplication | memory

// Says which fields an instruction uses.
pub type Form = bare | jump | constant | immediate | registers | branch | load | store

// `cycles` is how long a unit works on the instruction.
pub table Opcode | code: u8 | form: Form | job: Job?       | cycles: u8 {
  halt           | 0x00     | :bare      | none            | 0
  set            | 0x01     | :constant  | :arithmetic     | 1
  addi           | 0x02     | :immediate | :arithmetic     | 1
  add            | 0x10     | :registers | :arithmetic     | 1
  sub            | 0x11     | :registers | :arithmetic     | 1
  mul            | 0x12     | :registers | :multiplication | 4
  band           | 0x13     | :registers | :arithmetic     | 1
  bor            | 0x14     | :registers | :arithmetic     | 1
  bxor           | 0x15     | :registers | :arithmetic     | 1
  shl            | 0x16     | :registers | :arithmetic     | 1
  shr            | 0x17     | :registers | :arithmetic     | 1
  load           | 0x20     | :load      | :memory         | 3
  store          | 0x21     | :store     | :memory         | 3
  jump           | 0x30     | :jump      | none            | 0
  jeq            | 0x31     | :branch    | :arithmetic     | 1
  jne            | 0x32     | :branch    | :arithmetic     | 1
  jlt            | 0x33     | :branch    | :arithmetic     | 1
}

// An instruction reads `left` and `right`, and writes `target`. In a load or a store, `left` is the
// base of the address.
pub data Instruction {
  opcode: Opcode,
  target: Register? = none,
  left: Register? = none,
  right: Register? = none,
  number: Word = 0,
} where (target is none) == (opcode is :halt | :store | :jump | :jeq | :jne | :jlt)

pub type Malformed = unknown_opcode | unused_field | no_such_register

// The instruction has the opcode and the fields that README.md gives these four bytes.
pub spec fn is_read_from(decoded: Instruction, bytes: [u8]) -> Bool {
  [code, registers, high, low] = bytes else return false
  (x, y, n) = (registers / 16, registers % 16, 256 * high + low)
  (target, left, right) = (decoded.target, decoded.left, decoded.right)
  if decoded.opcode.code != code { return false }
  match code {
    0x00 | 0x30 => target is none and left is none and right is none and decoded.number == n
    0x01 => target == x and left is none and right is none and decoded.number == n
    0x02 | 0x20 => target == x and left == y and right is none and decoded.number == n
    0x21 => target is none and left == y and right == x and decoded.number == n
    0x31..=0x33 => target is none and left == x and right == y and decoded.number == n
    else => target == x and left == y and right is some(z) and z == n
  }
}

// These four bytes have one of README.md's opcodes, and nothing in the fields that it doesn't use.
pub spec fn is_instruction(bytes: [u8]) -> Bool {
  [code, registers, high, low] = bytes else return false
  match code {
    0x00 => registers == 0 and high == 0 and low == 0
    0x01 => registers % 16 == 0
    0x10..=0x17 => high == 0 and low < 16
    0x30 => registers == 0
    0x02 | 0x20 | 0x21 | 0x31..=0x33 => true
    else => false
  }
}

pub fn decode(bytes: [u8]) -> Instruction {
  require bytes.size == instruction_size
  claim succeeds == is_instruction(bytes)
  claim if succeeds { is_read_from(result, bytes) }

  opcode =
    Opcode.all.first_where(known => known.code == bytes[0]) else fail Malformed.unknown_opcode

  x: Register = bytes[1] / 16
  y: Register = bytes[1] % 16
  number = u16(bytes[2]) * 256 + bytes[3]
  match opcode.form {
    :bare if bytes[1] == 0 and number == 0 => Instruction { opcode }
    :jump if bytes[1] == 0 => Instruction { opcode, number }
    :constant if y == 0 => Instruction { opcode, target: x, number }
    :bare | :jump | :constant => fail Malformed.unused_field
    :immediate | :load => Instruction { opcode, target: x, left: y, number }
    :store => Instruction { opcode, left: y, right: x, number }
    :branch => Instruction { opcode, left: x, right: y, number }
    :registers => {
      z = Register.of(number) else fail Malformed.no_such_register
      Instruction { opcode, target: x, left: y, right: z }
    }
  }
}

pub fn Instruction.job(self) -> Job? {
  claim (result == Job.multiplication) == (@opcode is :mul)
  claim (result == Job.memory) == (@opcode is :load | :store)
  claim (result is none) == (@opcode is :halt | :jump)

  @opcode.job
}

// Returns the address that a jump or a branch names.
pub fn Instruction.destination(self) -> Address? {
  if @opcode.form is :jump | :branch { @number } else { none }
}

fn register_name(register: Register?) -> Text {
  if register is some(number) { "r{number}" } else { "" }
}

pub fn Instruction.assembly(self) -> Text {
  name = @opcode.name
  target = register_name(@target)
  left = register_name(@left)
  right = register_name(@right)
  match @opcode.form {
    :bare => "{name}"
    :jump => "{name} {@number}"
    :constant => "{name} {target}, {@number}"
    :immediate => "{name} {target}, {left}, {i16.wrap(@number)}"
    :registers => "{name} {target}, {left}, {right}"
    :branch => "{name} {left}, {right}, {@number}"
    :load => "{name} {target}, [{left}+{@number}]"
    :store => "{name} {right}, [{left}+{@number}]"
  }
}
