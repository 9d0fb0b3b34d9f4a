// What "smaller" means. Sizes are compared by their first field, then by their second, and so on.
import ./bytecode { Operand, Program }

pub data ProgramSize {
  instructions: Size,  // Headers and parameters count too.
  operands: Size,
  references: Size,  // the operands that aren't constants
  constant_length: Size,
}

pub spec fn is_reference(operand: Operand) -> Bool { operand is not :int(_) | :bool(_) }

pub spec fn references_in(operands: [Operand]) -> Int { operands.count(is_reference) }

pub spec fn constant_length_of(operands: [Operand]) -> Int {
  operands.sum(operand => Int(length_of(operand)))
}

pub fn of(program: Program) -> ProgramSize {
  claim result.instructions == program.code.size and result.operands == program.operands.size
  claim result.references == references_in(program.operands)
  claim result.constant_length == constant_length_of(program.operands)

  var references = 0, constant_length = 0
  for operand in program.operands {
    references += Int(operand is :value(_) | :target(_))
    constant_length += length_of(operand)
  }

  ProgramSize {
    instructions: program.code.size,
    operands: program.operands.size,
    references,
    constant_length,
  }
}

// A constant's length is in half bits, so that 0 is shorter than 1, 1 than -1, and -1 than 2.
pub fn length_of(operand: Operand) -> u8 {
  match operand {
    :int(number) => u8(2 * u64(Int(number).abs()).bit_width() + Int(number < 0))
    :bool(truth) => 2 * u8(Int(truth))
    :value(_) | :target(_) => 0
  }
}

pub fn ProgramSize.is_below(self, other: ProgramSize) -> Bool {
  (@instructions, @operands, @references, @constant_length)
    < (other.instructions, other.operands, other.references, other.constant_length)
}
