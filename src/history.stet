// What happened in a run of a program, which guides the cuts for wrong code.
import ./bytecode { Operand, Position, Program }
import ./machine
import ./verifier { Verified }

pub data Call {
  function: Position,
  arguments: List<Operand> = [],
  // Its place among all the run's calls, and how many were then in progress.
  number: Size = 0,
  depth: Size = 0,
  // The first function that was called on the way to it and that returns the same type, which may
  // be its own.
  outer: Position = 0,
}

pub data History {
  // For each instruction, the last value that it was given in any call.
  last_values: List<Operand?>,
  // For each instruction that's a branch, the side that it last took.
  last_sides: List<Bool?>,
  // The last call of each function that was called, by its header.
  last_calls: Map<Int, Frozen<Call>> = Map(),
  // For each input of a comparison whose two were ever equal, by its index, what they last were
  // then.
  last_ties: Map<Int, i32> = Map(),
  // A corner case is a comparison that ties or a product that wraps. For each instruction that met
  // one in a call, this has the last such call.
  corner_calls: Map<Int, Frozen<Call>> = Map(),
}

// Whether the instruction ran and worked out an int. A parameter is only handed one.
pub fn History.gave_number(self, program: Program, at: Int) -> Bool {
  program.code[at].op is not :param and @last_values.get(at) is some(some(:int(_)))
}

// A call that's in progress.
data Active { function: Position, depth: Size }

pub fn of(source: Verified, steps: Size) -> History {
  code = source.program.code
  var history = History { last_values: code.map(_ => none), last_sides: code.map(_ => none) }
  var calls = 0, outermost = List<Active>()  // There's at most one of each type.
  _ = machine.run(source, steps, event => match event {
    :prints(_) => {}
    :gives(at, value) => history.last_values[at] = value
    :takes(at, side) => history.last_sides[at] = side
    :calls(function, arguments, depth) => {
      calls += 1
      outermost.retain(call => call.depth < depth)
      yields = code[function].yields
      outer = outermost.first_where(call => code[call.function].yields == yields)?.function
      if outer is none { outermost.push(Active { function, depth }) }

      // A run may make millions of calls, so this reuses the memory of the last one. That's only
      // copied if `corner_calls` has it too.
      edit last = history.last_calls.get_or_insert_by(function, () => Frozen.of(Call { function }))
      last.edit_value((edit call) => {
        call.arguments.clear()
        call.arguments.extend(arguments)
        call.number = calls
        call.depth = depth
        call.outer = outer else function
      })
    }
    :ties(at, number) => {
      for index in code[at].start..code[at].end { history.last_ties[index] = number }
      history.note_corner(source, at)
    }
    :wraps(at) => history.note_corner(source, at)
  })

  history
}

fn History.note_corner(edit self, source: Verified, at: Int) {
  @corner_calls[at] = @last_calls.get(source.block_at(at).function) else return
}
