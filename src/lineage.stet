// Finds the chains that values are passed along. The one before a value in its chain is called its
// earlier value, and is defined on every path to it.
import ./bytecode { Operand, Position, Program }
import ./verifier { Verified }

// Each step of a chain also takes in other values, as a sum does its terms. These are the ways to
// guess which input is the chain.
pub type Link =
  | first_input     // the first int that isn't a constant
  | heaviest_input  // the one of the value's own type that has the most work behind it

// For each instruction, its earlier value, if it has one.
pub fn earlier_values(source: Verified, link: Link) -> List<Position?> {
  match link {
    :first_input => first_inputs(source.program)
    :heaviest_input => heaviest_inputs(source)
  }
}

// The earlier values by the heaviest input, as operands to use in place of the results. A chain's
// first step gets none. It's often part of the fault, and would spoil a cut of all the others.
pub fn earlier_substitutes(source: Verified) -> List<Operand?> {
  earlier = earlier_values(source, :heaviest_input)
  earlier.map(value => {
    if value is some(at) and earlier[at] is not none { Operand.value(at) } else { none }
  })
}

fn first_inputs(program: Program) -> List<Position?> {
  List.filled_by(program.code.size, at => {
    for input in program.operands_of(at) {
      if input is :value(used) and program.code[used].yields is :int { return some(used) }
    }

    none
  })
}

// What a value is worked out from.
data Origin {
  // How many instructions that would take, if none were shared. It can double at each step, so it
  // stops at its largest value.
  weight: u32 = 1,
  // The heaviest int and bool that it comes from, directly or by way of the other type.
  number: Position? = none,
  truth: Position? = none,
}

fn heaviest_inputs(source: Verified) -> List<Position?> {
  program = source.program
  joined = joined_values(source)
  var origins = List.filled(program.code.size, Origin {})
  for id in source.dominance_order() {
    block = source.blocks[id]
    for at in block.header..block.terminator {
      for input in program.operands_of(at) { take_in(program, input, at, edit origins) }
      if program.code[at].op is :param and joined.get(at) is some(inputs) {
        for input in inputs { take_in(program, input, at, edit origins) }
      }
    }
  }

  List.filled_by(origins.size, at => match program.code[at].yields {
    :int => origins[at].number
    :bool => origins[at].truth
    :void => none
  })
}

// The inputs of each block's parameter are its arguments, and the conditions that choose between
// them. Only those that are defined on every path to it are listed.
fn joined_values(source: Verified) -> Map<Int, List<Operand>> {
  program = source.program
  forks = last_shared_exits(source)
  var joined = Map<Int, List<Operand>>()
  for block in source.blocks {
    var parameter: Int? = none  // This is the one that the next operand is an argument for.
    for operand in program.operands_of(block.terminator) {
      if operand is :target(header) {
        parameter = header + 1
      } else if parameter is some(at) {
        fork = forks[source.block_id(at)]
        for input in [
          operand,
          condition_of(program, block.terminator),
          condition_of(program, fork),
        ] {
          if input is some(:value(used)) and source.precedes(used, at) {
            joined.get_or_insert(at, []).push(:value(used))
          }
        }

        parameter = at + 1
      }
    }
  }

  joined
}

// For each block but a function's first, the last terminator that's on every path to it.
fn last_shared_exits(source: Verified) -> List<Position> {
  var exits = source.blocks.map(block => block.terminator), above = List<Position>()
  for id in source.dominance_order() {
    block = source.blocks[id]
    while above.last() is some(exit) and not source.precedes(exit, block.header) { _ = above.pop() }
    if above.last() is some(exit) { exits[id] = exit }
    above.push(block.terminator)
  }

  exits
}

fn condition_of(program: Program, terminator: Int) -> Operand? {
  if program.code[terminator].op is :branch { program.operands_of(terminator)[0] } else { none }
}

fn take_in(program: Program, input: Operand, at: Int, edit origins: [Origin]) {
  :value(used) = input else return
  var offered = copy origins[used]
  if program.code[used].yields is :int { offered.number = used } else { offered.truth = used }
  origins[at] = Origin {
    weight: origins[at].weight.saturating_add(offered.weight),
    number: heavier(origins, origins[at].number, offered.number),
    truth: heavier(origins, origins[at].truth, offered.truth),
  }
}

// A tie goes to the one that's listed first, since a total tends to come before its next term.
fn heavier(origins: [Origin], one: Position?, other: Position?) -> Position? {
  left = one else return other
  right = other else return one
  if (origins[left].weight, right) > (origins[right].weight, left) { left } else { right }
}
