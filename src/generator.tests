import ./assembly
import ./binary

test "a generated program reads back the same from text and from binary" (seed: u64) {
  program = generate(seed, 3, 5).program
  expect assembly.parse(assembly.print(program)).program == program
  expect binary.decode(binary.encode(program)) == program
}

test "the seed decides the program" {
  expect generate(1, 4, 4).program == generate(1, 4, 4).program
  expect generate(1, 4, 4).program != generate(2, 4, 4).program
}

test "it uses every instruction, and values that are defined further down" {
  program = generate(1, 100, 8).program
  expect Op.all.all(op => program.code.any(instruction => instruction.op == op))
  var forward_uses = 0
  for at in 0..program.code.size {
    forward_uses += program.operands_of(at).count(input => input is :value(source) and source > at)
  }

  expect forward_uses > 0
}
