// What happened in a run of a program, which guides the cuts for wrong code.
import ./bytecode { Operand, Position }
import ./machine
import ./verifier { Verified }

// A call of a function. `outer` is the one that the first function called on the way to it.
pub data Entry { depth: Size, outer: Position }

pub data History {
  // For each instruction, the last value that it was given in any call.
  last_values: List<Operand?>,
  // The last call of each function that was called, by its header.
  last_entries: Map<Int, Entry>,
  // For each input of a comparison whose two were ever equal, by its index, what they last were
  // then.
  last_ties: Map<Int, i32>,
}

pub fn of(source: Verified, steps: Size) -> History {
  var last_values = List<Operand?>(), last_entries = Map<Int, Entry>(), outer: Position = 0
  var last_ties = Map<Int, i32>()
  last_values.grow_to(source.program.code.size, none)
  _ = machine.run(source, steps, event => match event {
    :prints(_) => {}
    :gives(at, value) => last_values[at] = value
    :calls(header, depth) => {
      if depth == 1 { outer = header }
      last_entries[header] = Entry { depth, outer }
    }
    :ties(at, number) => {
      instruction = source.program.code[at]
      for index in instruction.start..instruction.end { last_ties[index] = number }
    }
  })

  History { last_values, last_entries, last_ties }
}
