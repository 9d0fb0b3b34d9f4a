// Works out the results that are known without running the program: as a constant, or as an earlier
// value. Arithmetic wraps at 32 bits, and a shift uses the low five bits of its count.
import ./bytecode { Op, Operand, Program }
import ./verifier { Verified }

// Returns the constant or the input that an instruction yields, if these inputs decide it. A
// division by zero yields none.
pub fn evaluate(op: Op, inputs: [Operand]) -> Operand? {
  match (op, inputs) {
    (:move, [only]) => only
    (:select, [:bool(condition), if_true, if_false]) => if condition { if_true } else { if_false }
    (:subtract | :bit_xor, [left, right]) if left == right => :int(0)
    (:equal, [left, right]) if left == right => :bool(true)
    (:invert, [:bool(truth)]) => :bool(not truth)
    (:add, [:int(left), :int(right)]) => :int(left +% right)
    (:subtract, [:int(left), :int(right)]) => :int(left -% right)
    (:multiply, [:int(left), :int(right)]) => :int(left *% right)
    (:divide, [:int(left), :int(right)]) if right != 0 => :int(i32.wrap(Int(left) / Int(right)))
    (:bit_and, [:int(left), :int(right)]) => :int(left & right)
    (:bit_xor, [:int(left), :int(right)]) => :int(left ^ right)
    (:shift_left, [:int(left), :int(right)]) => :int(i32.wrap(Int(left) <<% (right & 31)))
    (:equal, [:int(left), :int(right)]) => :bool(left == right)
    (:less, [:int(left), :int(right)]) => :bool(left < right)
    else => none
  }
}

// Arithmetic is known to be what its inputs evaluate to, once those that are known are filled in.
// Nothing else is known.
pub spec fn is_worked_out(program: Program, known: [Operand?], at: Int) -> Bool {
  instruction = program.code.get(at) else return false
  value = known.get(at) else return false
  if instruction.op.role is not :arithmetic { return value is none }
  any inputs: List<Operand> {
    are_filled_in(inputs, program.operands_at(at), known)
      and value == evaluate(instruction.op, inputs)
  }
}

pub spec fn are_filled_in(inputs: [Operand], operands: [Operand], known: [Operand?]) -> Bool {
  inputs.size == operands.size and every index, operand in operands {
    inputs[index]
      == if operand is :value(used) and known.get(used) is some(some(value)) {
        value
      } else {
        operand
      }
  }
}

// The walk has worked out all that it has passed, and has left the rest alone.
spec fn is_done_up_to(source: Verified, known: [Operand?], place: Int, end: Int) -> Bool {
  known.size == source.program.code.size and every at, value in known {
    if source.is_listed_before(at, place, end) {
      is_worked_out(source.program, known, at)
    } else {
      value is none
    }
  }
}

// Returns what each instruction works out to, if anything.
pub fn known_values(source: Verified) -> List<Operand?> {
  claim result.size == source.program.code.size
  claim every at in 0..result.size { is_worked_out(source.program, result, at) }

  program = source.program
  var known = List<Operand?>(), inputs = List<Operand>()
  known.grow_to(program.code.size, none)
  for done, id in source.dominance_order() {
    block = source.blocks[id]
    prove every at in 0..program.code.size {
      (source.place_of(at) == done + 1) == (block.header <= at <= block.terminator)
    }

    for at in block.header..block.terminator {
      invariant is_done_up_to(source, known, done + 1, at)

      if program.code[at].op.role is not :arithmetic { continue }
      inputs.clear()
      for index, input in program.operands_of(at) {
        invariant are_filled_in(inputs, program.operands_at(at)[..index], known)

        inputs.push(if input is :value(used) { known[used] else input } else { input })
      }

      known[at] = evaluate(program.code[at].op, inputs)
    }
  }

  known
}
