// What "smaller" means. Sizes are compared by their first field, then by their second, and so on.
import ./bytecode { Operand, Program, is_reference }

pub data ProgramSize {
  instructions: Size,  // Headers and parameters count too.
  operands: Size,
  references: Size,  // the operands that aren't constants
  constant_length: Size,
}

pub spec fn references_in(operands: [Operand]) -> Int { operands.count(is_reference) }

pub spec fn constant_length_of(operands: [Operand]) -> Int {
  operands.sum(operand => Int(length_of(operand)))
}

pub fn of(program: Program) -> ProgramSize {
  claim result.instructions == program.code.size and result.operands == program.operands.size
  claim result.references == references_in(program.operands)
  claim result.constant_length == constant_length_of(program.operands)

  var references = 0, constant_length = 0
  for operand in program.operands {
    references += Int(operand is :value(_) | :target(_))
    constant_length += length_of(operand)
  }

  ProgramSize {
    instructions: program.code.size,
    operands: program.operands.size,
    references,
    constant_length,
  }
}

// A constant's length is in half bits, so that 0 is shorter than 1, 1 than -1, and -1 than 2.
pub fn length_of(operand: Operand) -> u8 {
  match operand {
    :int(number) => u8(2 * u64(Int(number).abs()).bit_width() + Int(number < 0))
    :bool(truth) => 2 * u8(Int(truth))
    :value(_) | :target(_) => 0
  }
}

pub fn ProgramSize.is_below(self, other: ProgramSize) -> Bool {
  (@instructions, @operands, @references, @constant_length)
    < (other.instructions, other.operands, other.references, other.constant_length)
}

// The same order, for claims about programs whose sizes the code doesn't work out.
pub spec fn is_smaller(program: Program, other: Program) -> Bool {
  if program.code.size != other.code.size {
    program.code.size < other.code.size
  } else if program.operands.size != other.operands.size {
    program.operands.size < other.operands.size
  } else {
    are_simpler(program.operands, other.operands)
  }
}

pub spec fn are_simpler(operands: [Operand], others: [Operand]) -> Bool {
  if references_in(operands) != references_in(others) {
    references_in(operands) < references_in(others)
  } else {
    constant_length_of(operands) < constant_length_of(others)
  }
}

pub proof fn orders_agree(program: Program, other: Program) {
  claim of(program).is_below(of(other)) == is_smaller(program, other)
}

// Each operand is as it was, or is a constant in place of a reference or of a longer constant.
pub spec fn is_nowhere_longer(operands: [Operand], earlier: [Operand]) -> Bool {
  operands.size == earlier.size and every at, operand in operands {
    operand == earlier[at]
      or (not is_reference(operand)
        and (is_reference(earlier[at]) or length_of(operand) < length_of(earlier[at])))
  }
}

pub proof fn simpler_operands_add_up(operands: [Operand], earlier: [Operand], end: Int) {
  require is_nowhere_longer(operands, earlier) and 0 <= end <= operands.size
  decreases end
  claim operands[..end] == earlier[..end] or are_simpler(operands[..end], earlier[..end])

  if end > 0 { simpler_operands_add_up(operands, earlier, end - 1) }
}
