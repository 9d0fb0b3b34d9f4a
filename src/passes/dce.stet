// Dead code elimination. It keeps calls, prints and terminators, and the values that they need, and
// removes all other values and parameters.
import ../bytecode { Program }
import ../patch { Patch }
import ../verifier { Verified }

pub fn run(source: Verified, is_faulty: Bool) -> Program {
  code = source.program.code
  var is_live = List.filled(code.size, false), pending = List<Int>()
  for root, instruction in code {
    if instruction.op.role is :parameter | :arithmetic { continue }
    pending.push(root)
    while pending.pop() is some(at) {
      if replace(edit is_live[at], true) { continue }
      for index, operand in source.program.operands_of(at) {
        if operand is :value(used) and is_real_use(source, at, index, used, is_faulty) {
          pending.push(used)
        }
      }
    }
  }

  var patch = Patch.new(source)
  for at in 0..code.size {
    if not is_live[at] { patch.remove(at) }
  }

  patch.apply()
}

// Whether the value in this operand of an instruction has to be kept for its sake.
fn is_real_use(source: Verified, at: Int, index: Int, used: Int, is_faulty: Bool) -> Bool {
  program = source.program
  function = Int(source.block_at(at).function)
  operands = program.operands_of(at)

  // A parameter isn't needed just to be passed to itself.
  if program.code[at].op is :call and bytecode.target_of(operands) == function {
    is_own_parameter = program.code[used].op is :param and source.block_at(used).header == function

    // Fault: it may be passed to one of the others.
    return if is_faulty { not is_own_parameter } else { used != function + index }
  }

  // Fault: two edges to one block are taken to be the same, though their arguments may differ.
  if is_faulty and program.code[at].op is :branch and operands.size % 2 == 1 {
    second_edge = 1 + operands.size / 2
    return index < second_edge or operands[second_edge] != operands[1]
  }

  true
}
