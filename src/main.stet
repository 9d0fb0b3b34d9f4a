// The command line. Only this module reads or writes anything.
import cli
import io
import system
import ./assembly
import ./binary
import ./bytecode { Program }
import ./generator
import ./passes { Pass }
import ./verifier { Verified }

// Shrinks a bytecode program that makes an optimization pass fail.
data Whittle { command: Command }

type Command =
  | run(file: cli.FileOrDash, Run)          // say whether a pass fails on a program
  | passes                                  // list the passes
  | convert(file: cli.FileOrDash, Convert)  // write a program as text or as binary
  | generate(Generate)                      // write a random program

data Run {
  pass: Pass,  // the pass to run
}

data Convert {
  out: cli.File?,  // write to this file, and not to standard output
  binary: Bool,    // write binary, and not text
}

data Generate {
  seed: u64 = 1,                      // choose the program
  functions: generator.Count = 1000,  // write N functions
  blocks: generator.Count = 8,        // give each function up to N blocks
  out: cli.File?,                     // write to this file, and not to standard output
  binary: Bool,                       // write binary, and not text
} where functions * blocks <= generator.max_blocks, "that's more blocks than the format can hold"

Whittle is cli.Cli { command as "COMMAND" }
Run is cli.Cli { pass as "-p --pass" }
Convert is cli.Cli { out as "-o --out FILE" }
Generate is cli.Cli { out as "-o --out FILE" }

// Why a command couldn't do its work, in words for the user.
data Trouble { message: Text }

const failed_code: u8 = 1
const trouble_code: u8 = 2

fn load(file: cli.FileOrDash) -> Verified {
  // Positions have 32 bits, and every instruction and operand takes at least a byte.
  contents = io.reader_or_stdin(file.path()).read_all(max_bytes: u32.max_value())
  name = file.text()
  if binary.is_binary(contents) { load_binary(name, contents) } else { load_text(name, contents) }
}

fn load_binary(name: Str, contents: [u8]) -> Verified {
  program = binary.decode(contents) catch e {
    fail Trouble { message: "{name}: byte {e.offset}: {e.damage.message}" }
  }

  verifier.verify(program) catch e {
    fail Trouble { message: "{name}: instruction {e.at}: {verifier.describe(e.op, e.problem)}" }
  }
}

fn load_text(name: Str, contents: [u8]) -> Verified {
  listing = assembly.parse(contents) catch e {
    fail Trouble { message: "{name}: line {e.line}: {e.message}" }
  }

  verifier.verify(take listing.program) catch e {
    line = listing.lines[e.at]
    fail Trouble { message: "{name}: line {line}: {verifier.describe(e.op, e.problem)}" }
  }
}

fn save(program: Program, out: cli.File?, is_binary: Bool) {
  bytes = if is_binary { binary.encode(program) } else { assembly.print(program).into_bytes() }
  io.save_or_print(out?.path(), add => add(bytes))
}

fn refuse_overwriting(file: cli.FileOrDash, out: cli.File?) {
  if file.path() is some(input) and out is some(output) and io.is_same_file(input, output.path()) {
    fail Trouble { message: "the output would overwrite the input" }
  }
}

fn run_pass(file: cli.FileOrDash, pass: Pass) -> u8 {
  error = pass.error_on(load(file))
  Console.print("{pass.name}: {error?.message() else "ok"}")
  if error is none { 0 } else { failed_code }
}

fn list_passes() -> u8 {
  for pass in Pass.all { Console.print("{pass.name.pad_end(8)}{pass.summary}") }
  0
}

fn convert(file: cli.FileOrDash, options: Convert) -> u8 {
  refuse_overwriting(file, options.out)
  save(load(file).program, options.out, options.binary)
  0
}

fn generate(options: Generate) -> u8 {
  generated = generator.generate(options.seed, options.functions, options.blocks)
  save(generated.program, options.out, options.binary)
  0
}

fn dispatch(command: Command) -> u8 {
  match command {
    :run(file, options) => run_pass(file, options.pass)
    :passes => list_passes()
    :convert(file, options) => convert(file, options)
    :generate(options) => generate(options)
  }
}

fn main() -> u8 {
  options = cli.read<Whittle>("whittle") catch e { return cli.report(e) }
  dispatch(options.command) catch e {
    match e {
      Trouble(trouble) =>
        io.report(trouble_code, "whittle: {system.unquoted_line(trouble.message)}")
      io.Error(error) => io.report(trouble_code, "whittle: {error}")
    }
  }
}
