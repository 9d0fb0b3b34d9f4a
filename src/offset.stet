// Shortens the arithmetic on a number that's already wrong. A last value would put the number
// right, and forwarding an input would change it in the run before the pass too. Adding a constant
// to an earlier value does neither.
import ./bytecode { Position, Program }
import ./draft { Draft }
import ./history { History }
import ./patch { Patch }
import ./verifier { Verified }

// Drops each of the steps, which gave a number and has an earlier value. The next int in its chain
// becomes the nearest earlier value that's left, plus their last difference. Any other use gets the
// step's last value.
pub fn skip_steps(
  source: Verified,
  run: History,
  earlier: [Position?],
  steps: [Position],
) -> Program {
  claim if steps.size > 0 { result.code.size < source.program.code.size }

  program = source.program
  var patch = Patch.new(source), is_dropped = List.filled(program.code.size, false)
  for done, at in steps {
    invariant done == 0 or (steps[0] < is_dropped.size and is_dropped[steps[0]])

    patch.replace(at, :value(earlier[at] else panic("a step has an earlier value")))
    is_dropped[at] = true
  }

  var copied = Draft.new(program)
  for at, instruction in program.code {
    invariant copied.out.code.size <= at - Int(steps.size > 0 and steps[0] < at)

    if is_dropped[at] { continue }
    if run.gave_number(program, at) and earlier[at] is some(step) and is_dropped[step] {
      :value(kept) = patch.resolve(:value(step)) else panic("a step is replaced with a value")
      difference = last_number(run, at) -% last_number(run, kept)
      copied.add(at, :add, :int, [:value(kept), :int(difference)])
      continue
    }

    copied.add(at, instruction.op, instruction.yields)
    for operand in program.operands_of(at) {
      copied.add_operand(
        if operand is :value(used) and is_dropped[used] {
          :int(last_number(run, used))
        } else {
          operand
        }
      )
    }
  }

  copied.finish()
}

fn last_number(run: History, at: Int) -> i32 {
  some(:int(number)) = run.last_values[at] else panic("an instruction runs after its inputs")
  number
}
