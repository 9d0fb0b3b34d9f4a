// Shortens the arithmetic on a number that's already wrong. A last value would put the number
// right, and forwarding an input would change it in the run before the pass too. Adding a constant
// to an earlier value does neither.
import ./bytecode { Position, Program }
import ./history { History }
import ./patch { Patch }
import ./verifier { Verified }

// For each instruction, the first int that it takes and that isn't a constant.
pub fn first_inputs(program: Program) -> List<Position?> {
  List.filled_by(program.code.size, at => {
    for input in program.operands_of(at) {
      if input is :value(used) and program.code[used].yields is :int { return some(used) }
    }

    none
  })
}

pub fn gave_number(program: Program, run: History, at: Int) -> Bool {
  program.code[at].op is not :param and run.last_values.get(at) is some(some(:int(_)))
}

// If the instruction gave an int, returns the value that it's a step from. `earlier` lists those.
fn carried_value(program: Program, run: History, earlier: [Position?], at: Int) -> Position? {
  if gave_number(program, run, at) { earlier[at] } else { none }
}

// Drops each step, which has a carried value. An int that was worked out from one becomes that
// value plus their last difference. Any other use gets the step's last value.
pub fn skip_steps(
  source: Verified,
  run: History,
  earlier: [Position?],
  steps: [Position],
) -> Program {
  claim if steps.size > 0 { result.code.size < source.program.code.size }

  program = source.program
  var patch = Patch.new(source), is_dropped = List.filled(program.code.size, false)
  for done, at in steps {
    invariant done == 0 or (steps[0] < is_dropped.size and is_dropped[steps[0]])

    carried = carried_value(program, run, earlier, at) else panic("a step has such a value")
    patch.replace(at, :value(carried))
    is_dropped[at] = true
  }

  var out = Program.new(), positions = List.filled(program.code.size, u32(0))
  for at, instruction in program.code {
    invariant out.code.size <= at - Int(steps.size > 0 and steps[0] < at)

    if is_dropped[at] { continue }
    if carried_value(program, run, earlier, at) is some(carried) and is_dropped[carried] {
      :value(kept) = patch.resolve(:value(carried)) else panic("a step is replaced with a value")
      difference = last_number(run, at) -% last_number(run, kept)
      positions[at] = out.add(:add, :int, [:value(kept), :int(difference)])
      continue
    }

    positions[at] = out.add(instruction.op, instruction.yields)
    for operand in program.operands_of(at) {
      out.add_operand(
        if operand is :value(used) and is_dropped[used] {
          :int(last_number(run, used))
        } else {
          operand
        }
      )
    }
  }

  out.renumber(positions)
  out
}

fn last_number(run: History, at: Int) -> i32 {
  some(:int(number)) = run.last_values[at] else panic("an instruction runs after its inputs")
  number
}
