// A program that's written afresh from another, for a cut that a patch can't make. Until it's
// finished, its operands refer to positions in the source, and so may refer ahead.
import ./bytecode { Op, Operand, Position, Program, Type }

pub type Draft { pub readonly out: Program, positions: List<Position> }

pub fn Draft.new(source: Program) -> Draft {
  Draft { out: Program.new(), positions: List.filled(source.code.size, u32(0)) }
}

// Appends an instruction, which takes the place of the source's at this position.
pub fn Draft.add(edit self, at: Int, op: Op, yields: Type, operands: [Operand] = []) {
  @positions[at] = @out.add(op, yields, operands)
}

// Gives the last instruction one more operand.
pub fn Draft.add_operand(edit self, operand: Operand) { @out.add_operand(operand) }

pub fn Draft.finish(take self) -> Program {
  @out.renumber(@positions)
  take @out
}
