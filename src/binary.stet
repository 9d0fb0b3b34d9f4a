// The bytecode as bytes. Every number is an unsigned LEB128.
//
//   the file        the magic number, the count of instructions, and the instructions
//   an instruction  a byte with the type in its top two bits and the opcode below, then the count
//                   of operands, and the operands
//   an operand      a number whose low two bits say whether it's a value, a target, an int or a
//                   bool. The rest is a zigzag code: for a value or a target, that of its distance
//                   from this instruction, and otherwise that of the constant
part proofs/binary

import leb128
import ./bytecode { Instruction, Op, Operand, Program, Type }

// The last byte is the format's version. No text starts with the first.
const magic: [u8; 4] = [0, 'w', 'b', 1]

// Positions have 32 bits, and every instruction and operand takes at least a byte.
pub const max_bytes = u32.max_value()

pub table Damage | message: Str {
  unknown_format | "this isn't version 1 of the binary format"
  bad_number     | "a number is cut short or too long"
  truncated      | "the file ends too soon"
  bad_opcode     | "there's no such instruction"
  bad_operand    | "an operand is out of range"
  trailing_bytes | "there's more after the last instruction"
}

pub data Damaged { offset: Int, damage: Damage }

pub fn is_binary(bytes: [u8]) -> Bool { bytes.first() == magic[0] }

// Any program reads back as it was written, whether or not it's well formed.
pub proof fn reads_back(program: Program) {
  claim if encode(program) returns bytes and bytes.size <= max_bytes { decode(bytes) == program }
}

// Two programs never have the same bytes, however large they are.
pub proof fn is_one_to_one(first: Program, second: Program) {
  about file_bytes(first), file_bytes(second)
  claim if file_bytes(first) == file_bytes(second) { first == second }

  if file_bytes(first) == file_bytes(second) {
    same_number(first.code.size, code_bytes(first, 0), second.code.size, code_bytes(second, 0))
    same_code(first, second, 0)
  }
}

pub fn encode(program: Program) -> List<u8> {
  claim result == file_bytes(program)

  var out = copy magic[..]
  out.reserve(2 * (program.code.size + program.operands.size))
  leb128.put(edit out, u64(program.code.size))
  for at in 0..program.code.size { put_instruction(program, at, edit out) }

  out
}

fn put_instruction(program: Program, at: Size, edit out: List<u8>) {
  proved require at < program.code.size
  claim out == old out + instruction_bytes(program, at)

  instruction = program.code[at]
  out.push(u8((Int(instruction.yields) << 6) | Int(instruction.op)))
  put_operands(program.operands_of(at), at, edit out)
}

fn put_operands(operands: [Operand], at: Size, edit out: List<u8>) {
  claim out == old out + list_bytes(operands, at)

  leb128.put(edit out, u64(operands.size))
  for done, operand in operands {
    invariant out == old out + leb128.encoding(operands.size) + operand_bytes(operands[..done], at)

    leb128.put(edit out, encode_operand(operand, at))
  }
}

inline fn encode_operand(operand: Operand, at: Size) -> u64 {
  claim result == operand_code(operand, at)

  (tag, number) = match operand {
    :value(source) => (0, Int(source) - at)
    :target(header) => (1, Int(header) - at)
    :int(constant) => (2, Int(constant))
    :bool(truth) => (3, Int(truth))
  }

  (leb128.zigzag(number) << 2) | u64(tag)
}

// Nothing is allocated from a count in the file, so memory only grows with the bytes that are read.
pub fn decode(bytes: [u8]) -> Program {
  require bytes.size <= max_bytes
  claim never panics
  claim terminates
  claim every written: Program {
    if bytes == file_bytes(written) { succeeds and result == written }
  }

  if not bytes.starts_with(magic) { fail Damaged { offset: 0, damage: :unknown_format } }
  var program = Program.new(), offset = magic.size
  count = read_number(bytes, edit offset)
  for done in 0..count {
    invariant program.code.size == done and done + program.operands.size <= offset <= bytes.size
    invariant every written: Program {
      if bytes == file_bytes(written) {
        count == written.code.size and is_partway(written, program, bytes[offset..])
      }
    }

    read_instruction(bytes, edit offset, edit program)
  }

  if offset < bytes.size { fail Damaged { offset, damage: :trailing_bytes } }
  program
}

fn read_instruction(bytes: [u8], edit offset: Int, edit program: Program) {
  proved require program.code.size + program.operands.size <= offset <= bytes.size <= max_bytes
  claim program.code.size + program.operands.size <= offset <= bytes.size
  claim if succeeds { program.code.size == old program.code.size + 1 }
  claim every written: Program {
    if old program.code.size < written.code.size
        and is_partway(written, old program, bytes[old offset..]) {
      succeeds and is_partway(written, program, bytes[offset..])
    }
  }

  byte = bytes.get(offset) else fail Damaged { offset, damage: :truncated }
  (some(op), some(yields)) = (Op.all.get(byte & 63), Type.all.get(byte >> 6))
    else fail Damaged { offset, damage: :bad_opcode }
  offset += 1
  at = program.add(op, yields)
  read_operands(bytes, edit offset, at, edit program)
}

// Gives them to the program's last instruction, which is `at`.
fn read_operands(bytes: [u8], edit offset: Int, at: u32, edit program: Program) {
  proved require at == program.code.size - 1
  proved require program.code.size + program.operands.size <= offset <= bytes.size <= max_bytes
  claim program.code.size + program.operands.size <= offset <= bytes.size
  claim program.code.size == at + 1 and program.code[..at] == (old program).code[..at]
  claim program.code[at] == Instruction { ..(old program).code[at], end: program.code[at].end }
  claim every operands: List<Operand> {
    if bytes[old offset..].starts_with(list_bytes(operands, at)) {
      succeeds
        and program.operands == old program.operands + operands
        and offset == old offset + list_bytes(operands, at).size
    }
  }

  count = read_number(bytes, edit offset)
  for done in 0..count {
    invariant program.code.size + program.operands.size <= offset <= bytes.size
    invariant every operands: List<Operand> {
      if bytes[old offset..].starts_with(list_bytes(operands, at)) {
        count == operands.size
          and program.operands == old program.operands + operands[..done]
          and bytes[offset..].starts_with(operand_bytes(operands[done..], at))
          and offset + operand_bytes(operands[done..], at).size
            == old offset + list_bytes(operands, at).size
      }
    }

    program.add_operand(read_operand(bytes, edit offset, at))
  }
}

fn read_operand(bytes: [u8], edit offset: Int, at: u32) -> Operand {
  proved require 0 <= offset <= bytes.size
  claim old offset + Int(succeeds) <= offset <= bytes.size
  claim every operand: Operand {
    if bytes[old offset..].starts_with(leb128.encoding(operand_code(operand, at))) {
      succeeds
        and result == operand
        and offset == old offset + leb128.encoding(operand_code(operand, at)).size
    }
  }

  start = offset
  decode_operand(read_number(bytes, edit offset), at)
    else fail Damaged { offset: start, damage: :bad_operand }
}

fn read_number(bytes: [u8], edit offset: Int) -> u64 {
  proved require 0 <= offset <= bytes.size
  claim old offset + Int(succeeds) <= offset <= bytes.size
  claim every number: u64 {
    if bytes[old offset..].starts_with(leb128.encoding(number)) {
      succeeds and result == number and offset == old offset + leb128.encoding(number).size
    }
  }

  start = offset
  if start >= bytes.size { fail Damaged { offset: start, damage: :truncated } }
  leb128.read(bytes, edit offset) else fail Damaged { offset: start, damage: :bad_number }
}

fn decode_operand(code: u64, at: u32) -> Operand? {
  claim every operand: Operand {
    if code == operand_code(operand, at) { result == operand }
  }

  number = leb128.from_zigzag(code >> 2)
  match code & 3 {
    0 => :value(try u32.of(number + at))
    1 => :target(try u32.of(number + at))
    2 => :int(try i32.of(number))
    else => if number is 0 | 1 { :bool(number == 1) } else { none }
  }
}

// ## The format, for the claims

pub spec fn file_bytes(program: Program) -> List<u8> {
  magic + leb128.encoding(program.code.size) + code_bytes(program, 0)
}

// The bytes of the instructions from this one on.
spec fn code_bytes(program: Program, at: Int) -> List<u8> {
  decreases program.code.size - at

  if 0 <= at < program.code.size {
    instruction_bytes(program, at) + code_bytes(program, at + 1)
  } else {
    []
  }
}

spec fn instruction_bytes(program: Program, at: Int) -> List<u8> {
  require 0 <= at < program.code.size

  Instruction { op, yields, start, end } = program.code[at]
  [u8(64 * Int(yields) + Int(op))] + list_bytes(program.operands[start..end], at)
}

spec fn list_bytes(operands: [Operand], at: Int) -> List<u8> {
  leb128.encoding(operands.size) + operand_bytes(operands, at)
}

spec fn operand_bytes(operands: [Operand], at: Int) -> List<u8> {
  operands.flat_map(operand => leb128.encoding(operand_code(operand, at)))
}

spec fn operand_code(operand: Operand, at: Int) -> Int {
  claim result >= 0

  match operand {
    :value(source) => 4 * zigzag(source - at)
    :target(header) => 4 * zigzag(header - at) + 1
    :int(constant) => 4 * zigzag(constant) + 2
    :bool(truth) => 4 * zigzag(Int(truth)) + 3
  }
}

spec fn zigzag(number: Int) -> Int {
  if number >= 0 { 2 * number } else { -2 * number - 1 }
}

// `so_far` has the first instructions of `written`, and `rest` is the bytes of the others.
spec fn is_partway(written: Program, so_far: Program, rest: [u8]) -> Bool {
  so_far.code.is_prefix_of(written.code)
    and so_far.operands.is_prefix_of(written.operands)
    and rest == code_bytes(written, so_far.code.size)
}
