import ./bytecode { Op }
import ./machine

// Each function ends with a print. This has it print a number that tells the functions apart.
fn with_markers(program: Program) -> Program {
  var out = program
  for at, instruction in program.code {
    if instruction.op is :ret {
      out.set_operand(program.code[at - 1].start, :int(i32(1_000_000 + at)))
    }
  }

  out
}

test "it runs every function, and returns" (seed: u64, few: u8, small: u8) {
  (functions, blocks) = (1 + Int(few) % 12, 1 + Int(small) % 9)
  source = generate(seed, functions, blocks)
  expect source.program.code.count(instruction => instruction.op is :func) == functions
  expect source.blocks.size <= functions * blocks

  var printed = Set<Int>()
  marked = verifier.verify(with_markers(source.program))
  outcome = machine.run(marked, 4 * source.program.code.size, event => {
    if event is :prints(number) { printed.add(number) }
  })

  expect outcome is :returns(_)
  for at, instruction in source.program.code {
    expect instruction.op is not :ret or printed.has(1_000_000 + at)
  }
}

test "it uses every instruction, and the seed decides how" {
  program = generate(1, 50, 8).program
  expect Op.all.all(op => program.code.any(instruction => instruction.op == op))
  expect generate(1, 50, 8).program == program
  expect generate(2, 50, 8).program != program
}

test "even two functions have a loop, a fork, a call and a print" (seed: u64) {
  source = generate(seed, 2, 5)
  program = source.program
  branches = source.blocks.filter(block => program.code[block.terminator].op is :branch)
  goes_back = branches.map(block => {
    bytecode.target_of(program.edge(block.terminator, true)) == block.header
  })

  expect goes_back.has(true) and goes_back.has(false)
  expect [Op.call, :print].all(op => program.code.any(instruction => instruction.op == op))
}
