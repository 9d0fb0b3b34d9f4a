// Makes random programs that run every function and return. The calls form a tree, and none is in a
// loop or behind a branch, so each function runs once. Loops count down from a small number, and a
// divisor is a constant other than 0.
import random { Rng }
import ./bytecode { Operand, Program, Type }
import ./generator { Count }
import ./verifier { Verified }

data Signature { parameters: List<Type>, returns: Type }

// A call's target, which is filled in once the callee has been written.
data Link { operand: Int, callee: Int }

type Writer {
  rng: Rng,
  out: Program = Program.new(),
  // The values that are defined on every path to the next instruction.
  available: List<Operand> = [],
  links: List<Link> = [],
}

pub fn generate(seed: u64, functions: Count, blocks_each: Count) -> Verified {
  require functions * blocks_each <= generator.max_blocks

  var rng = random.new(seed)
  signatures = List.filled_by(functions, _ => Signature {
    parameters: List.filled_by(rng.below(4), _ => generator.random_type(edit rng)),
    returns: generator.random_type(edit rng),
  })

  var writer = Writer { rng }, headers = List<u32>(), called = 1
  for index, signature in signatures {
    // If no later function has a caller yet, this one has to call the next.
    callees = min(writer.rng.between(Int(called == index + 1), 3), functions - called)
    blocks = if index == 0 { blocks_each } else { writer.rng.between(1, blocks_each) }
    headers.push(writer.out.add(:func, signature.returns))
    writer.available.clear()
    for parameter in signature.parameters { _ = writer.write_parameter(parameter) }

    // A loop and a fork each take two more blocks.
    for region in 0..(blocks - 1) / 2 {
      writer.write_body()
      if (index + region) % 2 == 0 { writer.write_loop() } else { writer.write_fork() }
    }

    for callee in called..called + callees { writer.write_call(callee, signatures[callee]) }
    called += callees
    writer.write_body()
    _ = writer.out.add(:print, :void, [writer.input(:int)])
    _ = writer.out.add(:ret, :void, [writer.input(signature.returns)])
  }

  for link in writer.links {
    writer.out.set_operand(link.operand, :target(headers[link.callee]))
  }

  verifier.verify(take writer.out) catch _ { panic("what's written is well formed") }
}

// Returns a recent value of this type, or sometimes a constant.
fn Writer.input(edit self, wanted: Type) -> Operand {
  for _ in 0..3 {
    recent = @rng.choice(@available.last_items(6)) else break
    if @out.type_of(recent) == wanted { return recent }
  }

  generator.constant(wanted, edit @rng)
}

fn Writer.write_parameter(edit self, wanted: Type) -> Operand {
  parameter = Operand.value(@out.add(:param, wanted))
  @available.push(parameter)
  parameter
}

fn Writer.write_body(edit self) {
  for _ in 0..@rng.below(8) {
    generator.write_simple(edit @out, edit @rng)
    at = @out.code.size - 1
    instruction = @out.code[at]
    for index in instruction.start..instruction.end {
      constant = @out.operands[index]
      if instruction.op is :divide and index > instruction.start {
        if constant is :int(0) { @out.set_operand(index, :int(2)) }
      } else if @rng.below(4) > 0 {
        @out.set_operand(index, @input(@out.type_of(constant)))
      }
    }

    if instruction.has_value() { @available.push(:value(u32(at))) }
  }
}

fn Writer.write_call(edit self, callee: Int, signature: Signature) {
  @links.push(Link { operand: @out.operands.size, callee })
  call = @out.add(:call, signature.returns, [:target(0)])
  for parameter in signature.parameters { @out.add_operand(@input(parameter)) }
  @available.push(:value(call))
}

// Writes a block that runs one to four times, and carries a number from each time to the next.
fn Writer.write_loop(edit self) {
  top = Operand.target(u32(@out.code.size + 1))
  _ = @out.add(:jump, :void, [top, :int(i32(@rng.between(1, 4))), @input(:int)])
  _ = @out.add(:block, :void)
  count = @write_parameter(:int)
  _ = @write_parameter(:int)
  @write_body()
  left = Operand.value(@out.add(:subtract, :int, [count, :int(1)]))
  has_more = Operand.value(@out.add(:less, :bool, [:int(0), left]))
  exit = Operand.target(u32(@out.code.size + 1))
  _ = @out.add(:branch, :void, [has_more, top, left, @input(:int), exit])
  _ = @out.add(:block, :void)
}

// Writes a block that may be skipped, and then one that gets a number from either way.
fn Writer.write_fork(edit self) {
  side = Operand.target(u32(@out.code.size + 1))
  _ = @out.add(:branch, :void, [@input(:bool), side, :target(0), @input(:int)])
  skip = @out.operands.size - 2
  shared_values = @available.size
  _ = @out.add(:block, :void)
  @write_body()
  join = Operand.target(u32(@out.code.size + 1))
  _ = @out.add(:jump, :void, [join, @input(:int)])
  @out.set_operand(skip, join)
  @available.truncate(shared_values)
  _ = @out.add(:block, :void)
  _ = @write_parameter(:int)
}
