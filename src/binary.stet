// The bytecode as bytes. Every number is an unsigned LEB128.
//
//   the file        the magic number, the count of instructions, and the instructions
//   an instruction  a byte with the type in its top two bits and the opcode below, then the count
//                   of operands, and the operands
//   an operand      a number whose low two bits say whether it's a value, a target, an int or a
//                   bool. The rest is a zigzag code: for a value or a target, that of its distance
//                   from this instruction, and otherwise that of the constant
import leb128
import ./bytecode { Op, Operand, Program, Type }

// The last byte is the format's version. No text starts with the first.
const magic: [u8; 4] = [0, 'w', 'b', 1]

pub table Damage | message: Str {
  unknown_format | "this isn't version 1 of the binary format"
  bad_number     | "a number is cut short or too long"
  truncated      | "the file ends too soon"
  bad_opcode     | "there's no such instruction"
  bad_operand    | "an operand is out of range"
  trailing_bytes | "there's more after the last instruction"
}

pub data Damaged { offset: Int, damage: Damage }

pub fn is_binary(bytes: [u8]) -> Bool { bytes.first() == magic[0] }

pub fn encode(program: Program) -> List<u8> {
  var out = copy magic[..]
  out.reserve(2 * (program.code.size + program.operands.size))
  leb128.put(edit out, u64(program.code.size))
  for at, instruction in program.code {
    out.push(u8((Int(instruction.yields) << 6) | Int(instruction.op)))
    operands = program.operands_of(at)
    leb128.put(edit out, u64(operands.size))
    for operand in operands {
      (tag, number) = match operand {
        :value(source) => (0, Int(source) - at)
        :target(header) => (1, Int(header) - at)
        :int(constant) => (2, Int(constant))
        :bool(truth) => (3, Int(truth))
      }

      leb128.put(edit out, (leb128.zigzag(number) << 2) | u64(tag))
    }
  }

  out
}

// Nothing is allocated from a count in the file, so memory only grows with the bytes that are read.
pub fn decode(bytes: [u8]) -> Program {
  if not bytes.starts_with(magic) { fail Damaged { offset: 0, damage: :unknown_format } }
  var program = Program.new(), offset = magic.size
  count = read_number(bytes, edit offset)
  for _ in 0..count {
    byte = bytes.get(offset) else fail Damaged { offset, damage: :truncated }
    (some(op), some(yields)) = (Op.all.get(byte & 63), Type.all.get(byte >> 6))
      else fail Damaged { offset, damage: :bad_opcode }
    offset += 1
    at = program.add(op, yields)
    for _ in 0..read_number(bytes, edit offset) {
      start = offset
      operand = decode_operand(read_number(bytes, edit offset), at)
        else fail Damaged { offset: start, damage: :bad_operand }
      program.add_operand(operand)
    }
  }

  if offset < bytes.size { fail Damaged { offset, damage: :trailing_bytes } }
  program
}

fn read_number(bytes: [u8], edit offset: Int) -> u64 {
  start = offset
  if start >= bytes.size { fail Damaged { offset: start, damage: :truncated } }
  leb128.read(bytes, edit offset) else fail Damaged { offset: start, damage: :bad_number }
}

fn decode_operand(code: u64, at: u32) -> Operand? {
  number = leb128.from_zigzag(code >> 2)
  match code & 3 {
    0 => :value(try u32.of(number + at))
    1 => :target(try u32.of(number + at))
    2 => :int(try i32.of(number))
    else => if number is 0 | 1 { :bool(number == 1) } else { none }
  }
}
