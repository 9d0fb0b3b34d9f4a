// Rewrites single instructions, by what they and their inputs' definitions are in the source.
import ../bytecode { Op, Operand, Program }
import ../verifier { Verified }

pub fn run(source: Verified, is_faulty: Bool) -> Program {
  program = source.program
  var out = Program.new()
  for at, instruction in program.code {
    operands = program.operands_of(at)
    _ = match (instruction.op, operands) {
      (:multiply, [doubled, :int(2)]) => out.add(:add, :int, [doubled, doubled])

      // Fault: this is false if the two are equal, where the `not` is true.
      (:invert, [truth]) if is_faulty and inputs_of(program, truth, :less) is [left, right] =>
        out.add(:less, :bool, [right, left])

      // Fault: the product may have wrapped.
      (:divide, [product, :int(divisor)])
        if is_faulty
          and divisor != 0
          and inputs_of(program, product, :multiply) is [factor, :int(multiplier)]
          and multiplier == divisor => out.add(:move, :int, [factor])
      else => out.add(instruction.op, instruction.yields, operands)
    }
  }

  out
}

// If the operand is the result of such an instruction, returns its inputs. Otherwise there are
// none.
fn inputs_of(program: Program, operand: Operand, op: Op) -> [Operand] {
  if operand is :value(at) and program.code[at].op == op { program.operands_of(at) } else { [] }
}
