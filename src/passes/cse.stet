// Common subexpression elimination.
import ../bytecode { Op, Operand, Position, Program }
import ../patch { Patch }
import ../verifier { Verified }

data Expression { op: Op, inputs: [u64; 3] = [0; 3] }

pub fn run(source: Verified, is_faulty: Bool) -> Program {
  program = source.program
  var patch = Patch.new(source), known = Map<Expression, Position>()
  for id in source.dominance_order() {
    block = source.blocks[id]
    if block.header == block.function { known = Map() }
    for at in block.header..block.terminator {
      if program.code[at].op.role is not :arithmetic { continue }
      var expression = Expression { op: program.code[at].op }
      for index, operand in program.operands_of(at) {
        expression.inputs[index] = key(patch.resolve(operand), is_faulty)
      }

      edit earlier = known.get_or_insert(expression, at)
      if earlier == at { continue }

      // Fault: this assumes that whatever it has seen in the function has run.
      if is_faulty or source.precedes(earlier, at) {
        patch.replace(at, :value(earlier))
      } else {
        earlier = at
      }
    }
  }

  patch.apply()
}

fn key(operand: Operand, is_faulty: Bool) -> u64 {
  match operand {
    :int(number) => u32.wrap(number)
    :value(at) | :target(at) => (1 << 32) | u64(at)
    // Fault: false and true get the keys of 0 and 1.
    :bool(truth) => (if is_faulty { 0 } else { 2 << 32 }) | u64(Int(truth))
  }
}
