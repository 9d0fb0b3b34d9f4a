// Runs a program. Its time and its memory are in proportion to the steps that it takes, however
// large its functions are and however deep its calls go.
import ./bytecode { Operand, Position, Program }
import ./constants
import ./verifier { Verified }

pub const default_steps = 10_000_000

pub type Outcome = returns(Operand) | divides_by_zero | runs_out_of_steps | has_no_function

pub fn Outcome.message(self) -> Text {
  match self {
    :returns(:int(number)) => "returns {number}"
    :returns(:bool(truth)) => "returns {truth}"
    :returns(_) => panic("a run only has constants")
    :divides_by_zero => "divides by zero"
    :runs_out_of_steps => "runs out of steps"
    :has_no_function => "has no function"
  }
}

// What a run does, as it happens.
pub type Event =
  | prints(i32)
  | gives(Position, Operand)  // a value to a result or a parameter
  // A function, with these arguments, and then this many calls are in progress.
  | calls(Position, [Operand], depth: Size)
  | takes(Position, Bool)  // a side of a branch
  | ties(Position, i32)    // the two inputs of a comparison, which are both this
  | wraps(Position)        // a product

// A value, and the depth of the call that gave it.
data Slot { value: Operand = :int(0), depth: Size = 0 }

data Saved { at: Position, slot: Slot }

// A call in progress, and how many slots it has saved.
data Frame { call: Position, saved: u32 = 0 }

// Each instruction has one slot, for all the calls of its function. A call saves a slot before it
// first changes it, and puts it back when it returns. A frame with room for all of a function's
// values would let a large function that calls itself at once use up the memory in a few steps.
type Memory { slots: List<Slot>, saved: List<Saved> = [], frames: List<Frame> = [] }

fn Memory.get(self, operand: Operand) -> Operand {
  if operand is :value(at) { @slots[at].value } else { operand }
}

fn Memory.set(edit self, at: Int, value: Operand) {
  depth = @frames.size
  if @slots[at].depth != depth {
    @saved.push(Saved { at: u32(at), slot: @slots[at] })
    @frames[depth - 1].saved += 1
  }

  @slots[at] = Slot { value, depth }
}

// Ends the latest call and returns its position, or none if the run's first function is returning.
fn Memory.leave(edit self) -> Int? {
  frame = try @frames.pop()
  for _ in 0..frame.saved {
    saved = @saved.pop() else panic("a frame counts what it has saved")
    @slots[saved.at] = saved.slot
  }

  frame.call
}

// Runs the first function, with 0 or false for each parameter. Each instruction that's reached is a
// step.
pub fn run<E>(source: Verified, steps: Size, observe: fn(Event) fails E) -> Outcome {
  program = source.program
  code = program.code
  if code.is_empty() { return :has_no_function }

  false_edges = find_false_edges(source)
  var memory = Memory { slots: List.filled(code.size, Slot {}) }
  var at = 0, header = 0, inputs = List<Operand>()

  // The arguments are all read before any parameter is set, since they may be those parameters.
  var arguments = List.filled_by(program.parameter_count(0), i => bytecode.zero(code[1 + i].yields))
  for _ in 0..steps {
    op = code[at].op
    operands = program.operands_of(at)
    var given: Operand? = none
    match op {
      :func | :block => header = at
      :param => given = arguments[at - header - 1]
      :print => {
        :int(number) = memory.get(operands[0]) else panic("only an int is printed")
        observe(:prints(number))
      }
      :call | :jump | :branch => {
        transfer = if op is :branch {
          side = memory.get(operands[0]) is :bool(true)
          observe(:takes(u32(at), side))
          if side { operands[1..false_edges[at]] } else { operands[false_edges[at]..] }
        } else {
          operands
        }

        arguments.clear()
        for argument in transfer[1..] { arguments.push(memory.get(argument)) }
        if op is :call {
          memory.frames.push(Frame { call: u32(at) })
          observe(:calls(u32(bytecode.target_of(transfer)), arguments, memory.frames.size))
        }

        at = bytecode.target_of(transfer)
        continue
      }
      :ret => {
        value = memory.get(operands[0])
        at = memory.leave() else return :returns(value)
        given = value
      }
      :move | :add | :subtract | :multiply | :divide | :bit_and | :bit_xor | :shift_left | :equal
          | :less | :invert | :select => {
        inputs.clear()
        for operand in operands { inputs.push(memory.get(operand)) }
        if op is :equal | :less and inputs is [:int(left), :int(right)] and left == right {
          observe(:ties(u32(at), left))
        }

        if op is :multiply and overflows(inputs) { observe(:wraps(u32(at))) }
        given = constants.evaluate(op, inputs)
        if given is none { return :divides_by_zero }
      }
    }

    if given is some(value) {
      memory.set(at, value)
      observe(:gives(u32(at), value))
    }

    at += 1
  }

  :runs_out_of_steps
}

fn overflows(factors: [Operand]) -> Bool {
  factors is [:int(left), :int(right)] and i32.of(Int(left) * Int(right)) is none
}

// Where each branch's edge for false starts among its operands. Looking for that at each step would
// take time for the arguments of the edge that isn't taken, which cost no steps.
fn find_false_edges(source: Verified) -> List<u32> {
  program = source.program
  var starts = List.filled(program.code.size, u32(0))
  for block in source.blocks {
    at = block.terminator
    if program.code[at].op is :branch { starts[at] = u32(1 + program.edge(at, true).size) }
  }

  starts
}
