// Works out the values that don't depend on anything but constants. Arithmetic wraps at 32 bits,
// and a shift uses the low five bits of its count.
import ./bytecode { Op, Operand }
import ./verifier { Verified }

// Returns the constant that an instruction yields, if these inputs decide it. A division by zero
// yields none.
pub fn evaluate(op: Op, inputs: [Operand]) -> Operand? {
  match (op, inputs) {
    (:move, [only]) => if only is :value(_) { none } else { only }
    (:select, [:bool(condition), _, _]) => evaluate(:move, [inputs[if condition { 1 } else { 2 }]])
    (:invert, [:bool(truth)]) => :bool(not truth)
    (:add, [:int(left), :int(right)]) => :int(left +% right)
    (:subtract, [:int(left), :int(right)]) => :int(left -% right)
    (:multiply, [:int(left), :int(right)]) => :int(left *% right)
    (:divide, [:int(left), :int(right)]) if right != 0 => :int(i32.wrap(Int(left) / Int(right)))
    (:bit_and, [:int(left), :int(right)]) => :int(left & right)
    (:bit_xor, [:int(left), :int(right)]) => :int(left ^ right)
    (:shift_left, [:int(left), :int(right)]) => :int(i32.wrap(Int(left) <<% (right & 31)))
    (:equal, [:int(left), :int(right)]) => :bool(left == right)
    (:less, [:int(left), :int(right)]) => :bool(left < right)
    else => none
  }
}

// Returns each instruction's value, where that's a constant.
pub fn known_values(source: Verified) -> List<Operand?> {
  claim result.size == source.program.code.size
  claim every at, value in result {
    value is none or source.program.code[at].op.role is :arithmetic
  }

  program = source.program
  var known = List<Operand?>(), inputs = List<Operand>()
  known.grow_to(program.code.size, none)
  for id in source.dominance_order() {
    for at in source.blocks[id].header..source.blocks[id].terminator {
      if program.code[at].op.role is not :arithmetic { continue }
      inputs.clear()
      for input in program.operands_of(at) {
        inputs.push(if input is :value(used) { known[used] else input } else { input })
      }

      known[at] = evaluate(program.code[at].op, inputs)
    }
  }

  known
}
