// Why two programs never have the same bytes.
//
// Each of these lemmas says that if two files agree from some point on, so does the part that's
// written there, and so do the bytes after it.
part of binary

proof fn same_number(first: Int, first_rest: [u8], second: Int, second_rest: [u8]) {
  require first >= 0, second >= 0
  require leb128.encoding(first) + first_rest == leb128.encoding(second) + second_rest
  decreases first
  claim first == second and first_rest == second_rest

  if first >= 128 {
    same_number(first / 128, first_rest, second / 128, second_rest)
  }
}

proof fn same_operands(
  at: Int,
  first: [Operand],
  first_rest: [u8],
  second: [Operand],
  second_rest: [u8],
) {
  require first.size == second.size
  require operand_bytes(first, at) + first_rest == operand_bytes(second, at) + second_rest
  decreases first.size
  claim first == second and first_rest == second_rest

  if first.size > 0 {
    prove operand_bytes(first, at)
      == leb128.encoding(operand_code(first[0], at)) + operand_bytes(first[1..], at)
    prove operand_bytes(second, at)
      == leb128.encoding(operand_code(second[0], at)) + operand_bytes(second[1..], at)
    same_number(
      operand_code(first[0], at),
      operand_bytes(first[1..], at) + first_rest,
      operand_code(second[0], at),
      operand_bytes(second[1..], at) + second_rest,
    )
    same_operands(at, first[1..], first_rest, second[1..], second_rest)
  }
}

proof fn same_code(first: Program, second: Program, at: Int) {
  require 0 <= at <= first.code.size == second.code.size
  require code_bytes(first, at) == code_bytes(second, at)

  spec start = bytecode.operands_before(first.code, at)

  require first.code[..at] == second.code[..at]
  require start <= first.operands.size and start <= second.operands.size
  require first.operands[..start] == second.operands[..start]
  decreases first.code.size - at

  claim first == second

  if at < first.code.size {
    left = first.operands[first.code[at].start..first.code[at].end]
    right = second.operands[second.code[at].start..second.code[at].end]
    left_rest = code_bytes(first, at + 1)
    right_rest = code_bytes(second, at + 1)
    same_number(
      left.size,
      operand_bytes(left, at) + left_rest,
      right.size,
      operand_bytes(right, at) + right_rest,
    )
    same_operands(at, left, left_rest, right, right_rest)
    same_code(first, second, at + 1)
  }
}
