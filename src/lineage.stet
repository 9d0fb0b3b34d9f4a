// Finds the chains that values are passed along. Each step of one also takes in other values, as a
// sum does its terms. The chain is taken to be the input that has the most work behind it.
import ./bytecode { Operand, Position }
import ./verifier { Verified }

// What a value is worked out from.
data Origin {
  // How many instructions that would take, if none were shared. It can double at each step, so it
  // stops at its largest value.
  weight: u32 = 1,
  // The heaviest value of its own type.
  earlier: Position? = none,
}

// For each value, the one before it in its chain. That has the same type, and is defined on every
// path to it.
pub fn earlier_values(source: Verified) -> List<Position?> {
  program = source.program
  var origins = List.filled(program.code.size, Origin {})
  for id in source.dominance_order() {
    block = source.blocks[id]
    for at in block.header..block.terminator {
      for input in program.operands_of(at) {
        :value(used) = input else continue
        origins[at].weight = origins[at].weight.saturating_add(origins[used].weight)
        if program.code[used].yields == program.code[at].yields {
          origins[at].earlier = heavier(origins, origins[at].earlier, used)
        }
      }
    }
  }

  origins.map(origin => origin.earlier)
}

// The same, without each chain's first step. That's often part of the fault, and would spoil a cut
// of all the others.
pub fn later_steps(source: Verified) -> List<Operand?> {
  earlier = earlier_values(source)
  earlier.map(value => {
    if value is some(at) and earlier[at] is not none { Operand.value(at) } else { none }
  })
}

// A tie goes to the one that's listed first, since a total tends to come before its next term.
fn heavier(origins: [Origin], one: Position?, other: Position?) -> Position? {
  left = one else return other
  right = other else return one
  if (origins[left].weight, right) > (origins[right].weight, left) { left } else { right }
}
