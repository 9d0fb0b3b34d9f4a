// Constant folding.
import ../bytecode { Op, Operand, Program }
import ../constants
import ../passes { Crash }
import ../patch { Patch }
import ../verifier { Verified }

pub fn run(source: Verified, is_faulty: Bool) -> Program fails Crash {
  program = source.program
  var patch = Patch.new(source), inputs = List<Operand>()
  for id in source.dominance_order() {
    block = source.blocks[id]
    for at in block.header..=block.terminator {
      op = program.code[at].op
      written = program.operands_of(at)
      if op is :branch and patch.resolve(written[0]) is :bool(condition) {
        patch.take_edge(at, condition)
      }

      if op.role is not :arithmetic { continue }
      inputs.clear()
      for operand in written { inputs.push(patch.resolve(operand)) }

      // Fault: this looks for a zero that was written, and misses one that has just been folded.
      if op is :divide and (if is_faulty { written[1] } else { inputs[1] }) is :int(0) { continue }
      if simplify(op, inputs, is_faulty) is some(simpler) { patch.replace(at, simpler) }
    }
  }

  patch.apply()
}

fn simplify(op: Op, inputs: [Operand], is_faulty: Bool) -> Operand? fails Crash {
  match (op, inputs) {
    (:divide, [:int(_), :int(0)]) => fail :division_by_zero
    // Fault: this gives C's truth value, which is an int.
    (:equal, [:value(left), :value(right)]) if is_faulty and left == right => :int(1)
    else => constants.evaluate(op, inputs)
  }
}
