// What happened in a run of a program, which guides the cuts for wrong code.
import ./bytecode { Operand, Position }
import ./machine
import ./verifier { Verified }

// A call of a function. `outer` is the first that was called on the way to it and that returns the
// same type, which may be itself.
pub data Entry { depth: Size, outer: Position }

pub data History {
  // For each instruction, the last value that it was given in any call.
  last_values: List<Operand?>,
  // For each instruction that's a branch, the side that it last took.
  last_sides: List<Bool?>,
  // The last call of each function that was called, by its header.
  last_entries: Map<Int, Entry> = Map(),
  // For each input of a comparison whose two were ever equal, by its index, what they last were
  // then.
  last_ties: Map<Int, i32> = Map(),
}

pub fn of(source: Verified, steps: Size) -> History {
  code = source.program.code
  var history = History { last_values: code.map(_ => none), last_sides: code.map(_ => none) }

  // The outermost call in progress of each type.
  var outermost = List<Entry>()
  _ = machine.run(source, steps, event => match event {
    :prints(_) => {}
    :gives(at, value) => history.last_values[at] = value
    :takes(at, side) => history.last_sides[at] = side
    :calls(header, depth) => {
      outermost.retain(call => call.depth < depth)
      outer = outermost.first_where(call => code[call.outer].yields == code[header].yields)?.outer
      entry = Entry { depth, outer: outer else header }
      if outer is none { outermost.push(entry) }
      history.last_entries[header] = entry
    }
    :ties(at, number) => for index in code[at].start..code[at].end {
      history.last_ties[index] = number
    }
  })

  history
}
