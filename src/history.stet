// What happened in a run of a program, which guides the cuts for wrong code.
import ./bytecode { Operand, Position, Program }
import ./machine
import ./verifier { Verified }

// A call of a function, and its number among all the run's calls. `outer` is the first function
// that was called on the way to it and that returns the same type, which may be itself.
pub data Entry { number: Size, function: Position, depth: Size, outer: Position }

pub data Call { entry: Entry, arguments: List<Operand> }

pub data History {
  // For each instruction, the last value that it was given in any call.
  last_values: List<Operand?>,
  // For each instruction that's a branch, the side that it last took.
  last_sides: List<Bool?>,
  // The last call of each function that was called, by its header.
  last_entries: Map<Int, Entry> = Map(),
  // For each input of a comparison whose two were ever equal, by its index, what they last were
  // then.
  last_ties: Map<Int, i32> = Map(),
  // A corner case is a comparison that ties or a product that wraps. For each instruction that met
  // one in a call, this has the last such call.
  corner_calls: Map<Int, Frozen<Call>> = Map(),
}

// Whether the instruction ran and worked out an int. A parameter is only handed one.
pub fn History.gave_number(self, program: Program, at: Int) -> Bool {
  program.code[at].op is not :param and @last_values.get(at) is some(some(:int(_)))
}

pub fn History.last_call(self, program: Program, function: Int) -> Call? {
  entry = try @last_entries.get(function)
  var arguments = List<Operand>()
  for index in 1..=program.parameter_count(function) {
    arguments.push(try @last_values[function + index])
  }

  Call { entry, arguments }
}

pub fn of(source: Verified, steps: Size) -> History {
  code = source.program.code
  var history = History { last_values: code.map(_ => none), last_sides: code.map(_ => none) }
  var calls = 0, noted = Map<Int, Frozen<Call>>()

  // The outermost call in progress of each type.
  var outermost = List<Entry>()
  _ = machine.run(source, steps, event => match event {
    :prints(_) => {}
    :gives(at, value) => history.last_values[at] = value
    :takes(at, side) => history.last_sides[at] = side
    :calls(header, depth) => {
      calls += 1
      outermost.retain(call => call.depth < depth)
      outer = outermost.first_where(call => code[call.outer].yields == code[header].yields)?.outer
      entry = Entry { number: calls, function: header, depth, outer: outer else header }
      if outer is none { outermost.push(entry) }
      history.last_entries[header] = entry
    }
    :ties(at, number) => {
      for index in code[at].start..code[at].end { history.last_ties[index] = number }
      history.note_corner(source, at, edit noted)
    }
    :wraps(at) => history.note_corner(source, at, edit noted)
  })

  history
}

// `noted` has the last call of each function that met a corner case, so that a call's arguments are
// copied only once, however many it meets.
fn History.note_corner(edit self, source: Verified, at: Int, edit noted: Map<Int, Frozen<Call>>) {
  function = source.block_at(at).function
  entry = @last_entries.get(function) else return
  if noted.get(function)?.entry != entry {
    noted[function] =
      Frozen.of(@last_call(source.program, function) else panic("parameters are set first"))
  }

  @corner_calls[at] = noted.get(function) else panic("the call was just noted")
}
