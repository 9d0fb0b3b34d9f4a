// Replaces each call of a short function, which calls nothing and has one block, with its body and
// a copy of its result.
import ../bytecode { Operand, Position, Program }
import ../passes { Crash }
import ../verifier { Verified }

const max_body = 6

// The table has a slot for each of the callee's values, which says what it is in the caller.
const table_size = 8

// A callee's parameters are between its header and `body`, and its `ret` follows the body.
data Callee { header: Int, body: Int, ret: Int }

pub fn run(source: Verified, is_faulty: Bool) -> Program fails Crash {
  program = source.program
  var positions = List.filled(program.code.size, u32(0)), added = 0
  for at in 0..program.code.size {
    if inlined_by(source, at, is_faulty) is some(callee) { added += callee.ret - callee.body }
    positions[at] = u32(at + added)
  }

  var out = Program.new()
  for at, instruction in program.code {
    if inlined_by(source, at, is_faulty) is some(callee) {
      expand(program, at, callee, positions, is_faulty, edit out)
    } else {
      _ = out.add(instruction.op, instruction.yields)
      for operand in program.operands_of(at) { out.add_operand(operand.renumbered(positions)) }
    }
  }

  out
}

fn inlined_by(source: Verified, at: Int, is_faulty: Bool) -> Callee? {
  code = source.program.code
  if code[at].op is not :call { return none }
  operands = source.program.operands_of(at)
  header = bytecode.target_of(operands)
  body = header + operands.size
  ret = Int(source.block_at(header).terminator)

  // Fault: a short body is taken to fit in the table, though the parameters need slots too.
  fits = is_faulty or ret - header - 1 <= table_size
  if code[ret].op is not :ret or ret - body > max_body or not fits { return none }
  if code[body..ret].any(instruction => instruction.op is :call) { return none }
  Callee { header, body, ret }
}

fn expand(
  program: Program,
  call: Int,
  callee: Callee,
  positions: [Position],
  is_faulty: Bool,
  edit out: Program,
) fails Crash {
  first = callee.header + 1
  if callee.ret - first > table_size { fail :table_overflow }
  var slots = [Operand.int(0); table_size]
  for index, argument in program.operands_of(call)[1..] {
    slots[index] = argument.renumbered(positions)
  }

  for at in callee.body..callee.ret {
    slots[at - first] = :value(out.add(program.code[at].op, program.code[at].yields))
    for operand in program.operands_of(at) {
      out.add_operand(if operand is :value(used) { slots[Int(used) - first] } else { operand })
    }
  }

  returned = program.operands_of(callee.ret)[0]
  answer = match returned {
    // Fault: a parameter that's returned isn't looked up, and so is still the callee's.
    :value(used) if is_faulty and used < callee.body => returned.renumbered(positions)
    :value(used) => slots[Int(used) - first]
    else => returned
  }

  _ = out.add(:move, program.code[call].yields, [answer])
}
