// Makes random programs that are well formed, with recursion, loops that have several entries, and
// blocks in any order. It writes a program whose inputs are all constants, and then swaps most of
// them for values that the verifier says are available.
import random { Rng }
import ./bytecode { Op, Operand, Position, Program, Type }
import ./verifier { Verified }

// A block has fewer than 64 instructions or operands, so this many still have 32-bit positions.
pub const max_blocks = 1 << 26

pub type Count = Int where 1 <= it <= max_blocks

// A block before it's written. Its successors are indexes into the list of all the sketches.
data Sketch {
  is_entry: Bool,
  returns: Type,
  header: Position,
  parameters: List<Type>,
  body_size: Int,
  successors: List<Int> = [],
}

pub fn generate(seed: u64, functions: Count, blocks_each: Count) -> Verified {
  require functions * blocks_each <= max_blocks

  var rng = random.new(seed), sketches = List<Sketch>(), entries = List<Int>(), header = 0
  for _ in 0..functions {
    entry = sketches.size
    entries.push(entry)
    returns = random_type(edit rng)
    for index in 0..rng.between(1, blocks_each) {
      parameters = List.filled_by(rng.below(4), _ => random_type(edit rng))
      body_size = rng.below(8)
      size = parameters.size + body_size + 2
      sketches.push(Sketch {
        is_entry: index == 0,
        returns,
        header: u32(header),
        parameters,
        body_size,
      })

      header += size
    }

    connect(edit sketches, entry, edit rng)
  }

  var program = Program.new()
  for sketch in sketches {
    write_block(sketch, sketches, entries, edit program, edit rng)
  }

  constant_only = verifier.verify(program) catch _ { panic("a sketch is well formed") }
  verifier.verify(use_values(constant_only, edit rng)) catch _ { panic("the values are available") }
}

pub fn random_type(edit rng: Rng) -> Type {
  if rng.below(4) == 0 { :bool } else { :int }
}

// Links the blocks from `entry` on into a random tree, so that each is reached, and adds more
// edges.
fn connect(edit sketches: [Sketch], entry: Int, edit rng: Rng) {
  var others = List.filled_by(sketches.size - entry - 1, index => entry + 1 + index)
  rng.shuffle(edit others)
  var open: List<Int> = [entry]
  for block in others {
    slot = open.size - 1 - rng.below(min(open.size, 3))
    sketches[open[slot]].successors.push(block)
    if sketches[open[slot]].successors.size == 2 { _ = open.remove(slot) }
    open.push(block)
  }

  if others.is_empty() { return }
  for block in open {
    if rng.below(2) == 0 {
      sketches[block].successors.push(others[rng.below(others.size)])
    }
  }
}

fn write_block(sketch: Sketch, all: [Sketch], entries: [Int], edit out: Program, edit rng: Rng) {
  _ = if sketch.is_entry { out.add(:func, sketch.returns) } else { out.add(:block, :void) }
  for parameter in sketch.parameters { _ = out.add(:param, parameter) }
  for _ in 0..sketch.body_size {
    if rng.below(8) == 0 {
      callee = all[entries[rng.below(entries.size)]]
      _ = out.add(:call, callee.returns)
      write_transfer(callee, edit out, edit rng)
    } else {
      write_simple(edit out, edit rng)
    }
  }

  _ = match sketch.successors.size {
    0 => out.add(:ret, :void, [constant(sketch.returns, edit rng)])
    1 => out.add(:jump, :void)
    else => out.add(:branch, :void, [constant(:bool, edit rng)])
  }

  for successor in sketch.successors { write_transfer(all[successor], edit out, edit rng) }
}

const simple_ops = Op.all.filter(op => op.role is :arithmetic or op is :print)

pub fn write_simple(edit out: Program, edit rng: Rng) {
  op = simple_ops[rng.below(simple_ops.size)]
  either = random_type(edit rng)
  yields: Type = match op {
    :move | :select => either
    :equal | :less | :invert => :bool
    :print => :void
    else => :int
  }

  inputs: List<Type> = match op {
    :move | :invert => [yields]
    :select => [:bool, yields, yields]
    :print => [:int]
    else => [:int, :int]
  }

  _ = out.add(op, yields)
  for input in inputs { out.add_operand(constant(input, edit rng)) }
}

fn write_transfer(target: Sketch, edit out: Program, edit rng: Rng) {
  out.add_operand(:target(target.header))
  for parameter in target.parameters { out.add_operand(constant(parameter, edit rng)) }
}

pub fn constant(wanted: Type, edit rng: Rng) -> Operand {
  if wanted is :bool { return :bool(rng.below(2) == 0) }
  :int(if rng.below(8) == 0 { i32.wrap(rng.next()) } else { i32(rng.between(-3, 12)) })
}

fn use_values(source: Verified, edit rng: Rng) -> Program {
  code = source.program.code
  var out = source.program
  for at, instruction in code {
    for index in instruction.start..instruction.end {
      wanted = source.program.type_of(source.program.operands[index])
      for _ in 0..6 {
        nearby = rng.between(max(at - 16, 0), min(at + 8, code.size - 1))
        if code[nearby].has_value()
            and code[nearby].yields == wanted
            and source.precedes(nearby, at) {
          out.set_operand(index, :value(u32(nearby)))
          break
        }
      }
    }
  }

  out
}
