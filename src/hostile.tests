// Everything after the verifier trusts it. So these tests give it programs that are nearly right,
// and check that whatever it accepts is safe to use.
import random { Rng }
import ./assembly
import ./binary
import ./bytecode { Op, Operand, Program, Type }
import ./cuts
import ./generator
import ./history
import ./kinds { Kind }
import ./passes { Pass }
import ./plain
import ./verifier { Verified }

// Changes, drops or adds one operand, or changes one instruction's opcode or type.
fn mutated(program: Program, edit rng: Rng) -> Program {
  victim = rng.below(program.code.size)
  position = u32(rng.below(program.code.size + 1))
  stray = [
    Operand.value(position),
    :value(position),
    :target(position),
    :int(2),
    :bool(true),
  ][rng.below(5)]
  var out = Program.new()
  for at, instruction in program.code {
    var op = instruction.op, yields = instruction.yields, operands = copy program.operands_of(at)
    if at == victim {
      match rng.below(8) {
        0 => op = Op.all[rng.below(Op.all.size)]
        1 => yields = Type.all[rng.below(Type.all.size)]
        2 => _ = operands.pop()
        3 => operands.push(stray)
        else => if not operands.is_empty() { operands[rng.below(operands.size)] = stray }
      }
    }

    _ = out.add(op, yields, operands)
  }

  out
}

test "what the verifier accepts can be run, printed, cut and optimized" (
  seed: u64,
  kind: Kind,
  pass: Pass,
) {
  set_time_limit(120s)
  var rng = random.new(seed)
  original = generator.generate(seed, 2, 4).program
  for _ in 0..10 {
    program = binary.decode(binary.encode(mutated(original, edit rng)))
    source = verifier.verify(program) catch _ { continue }
    for at in 0..program.code.size {
      for operand in program.operands_of(at) {
        if operand is :value(definition) {
          expect not plain.is_reached_without(program, at, definition)
        }
      }
    }

    expect assembly.parse(assembly.print(program)).program == program
    expect verifier.verify(pass.run(source, is_faulty: false)) succeeds
    run = history.of(source, 200)
    if rng.choice(cuts.sites(source, run, kind)) is some(site) {
      expect verifier.verify(cuts.apply(source, run, kind, [site])) succeeds
    }
  }
}

test "the verifier accepts exactly the programs that are well formed" (seed: u64) {
  set_time_limit(120s)
  var rng = random.new(seed), program = generator.generate(seed, 2, 4).program
  expect plain.is_well_formed(program)

  // Changes that are accepted add up, and so lead to programs that the generator never writes.
  for _ in 0..30 {
    changed = mutated(program, edit rng)
    if plain.is_well_formed(changed) {
      program = verifier.verify(changed).program
    } else {
      expect verifier.verify(changed) fails verifier.Defect { .. }
    }
  }
}

// No proof says that a cut's result is well formed, and one that wasn't would stop a search.
test "each cut of an odd program is well formed, at one site or at all of them" (seed: u64) {
  set_time_limit(120s)
  var rng = random.new(seed), source = generator.generate(seed, 2, 4)
  for _ in 0..4 {
    for _ in 0..40 {
      source = verifier.verify(mutated(source.program, edit rng)) catch _ { continue }
    }

    run = history.of(source, 200)
    var results = List<Verified>()
    for kind in Kind.all {
      sites = cuts.sites(source, run, kind)
      for site in sites {
        expect verifier.verify(cuts.apply(source, run, kind, [site])) succeeds
      }

      if not sites.is_empty() {
        results.push(verifier.verify(cuts.apply(source, run, kind, sites)))
      }
    }

    // The next round starts from a barer program, like those that a search ends with.
    source = rng.choice(results.filter(result => result.program.code.size > 0)) else return
  }
}
