// What happened in a run of a program, which guides the cuts for wrong code.
import ./bytecode { Operand }
import ./machine
import ./verifier { Verified }

// For each instruction, the last value that it was given in any call.
pub data History { last_values: List<Operand?> }

pub fn of(source: Verified, steps: Size) -> History {
  var last_values = List<Operand?>()
  last_values.grow_to(source.program.code.size, none)
  _ = machine.run(source, steps, event => if event is :gives(at, value) { last_values[at] = value })
  History { last_values }
}
