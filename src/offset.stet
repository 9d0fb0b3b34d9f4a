// Shortens the arithmetic on a number that's already wrong. A last value would put the number
// right, and forwarding an input would change it in the run before the pass too. Adding a constant
// to an earlier value does neither.
import ./bytecode { Operand, Position, Program }
import ./history { History }
import ./patch { Patch }
import ./verifier { Verified }

// If the instruction gave an int, and took one that isn't a constant, returns the first of those.
pub fn carried_input(program: Program, run: History, at: Int) -> Operand? {
  if run.last_values[at] is not some(:int(_)) { return none }
  for input in program.operands_of(at) {
    if input is :value(used) and program.code[used].yields is :int { return input }
  }

  none
}

// Drops each step, which has a carried input. An int that was worked out from one becomes that
// input plus their last difference. Any other use gets the step's last value.
pub fn skip_steps(source: Verified, run: History, steps: [Position]) -> Program {
  claim if steps.size > 0 { result.code.size < source.program.code.size }

  program = source.program
  var patch = Patch.new(source), is_dropped = List.filled(program.code.size, false)
  for done, at in steps {
    invariant done == 0 or (steps[0] < is_dropped.size and is_dropped[steps[0]])

    patch.replace(at, carried_input(program, run, at) else panic("a step has such an input"))
    is_dropped[at] = true
  }

  var out = Program.new(), positions = List.filled(program.code.size, u32(0))
  for at, instruction in program.code {
    invariant out.code.size <= at - Int(steps.size > 0 and steps[0] < at)

    if is_dropped[at] { continue }
    if carried_input(program, run, at) is some(:value(input)) and is_dropped[input] {
      :value(earlier) = patch.resolve(:value(input)) else panic("a carried input is a value")
      difference = last_number(run, at) -% last_number(run, earlier)
      positions[at] = out.add(:add, :int, [:value(earlier), :int(difference)])
      continue
    }

    positions[at] = out.add(instruction.op, instruction.yields)
    for operand in program.operands_of(at) {
      out.add_operand(
        if operand is :value(used) and is_dropped[used] {
          :int(last_number(run, used))
        } else {
          operand
        }
      )
    }
  }

  out.renumber(positions)
  out
}

fn last_number(run: History, at: Int) -> i32 {
  some(:int(number)) = run.last_values[at] else panic("an instruction runs after its inputs")
  number
}
