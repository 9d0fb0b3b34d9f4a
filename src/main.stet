// The command line. Only this module reads or writes anything.
import cli
import io
import system
import ./assembly
import ./binary
import ./bytecode { Program }

// Shrinks a bytecode program that makes an optimization pass fail.
data Whittle { command: Command }

type Command =
  | convert(file: cli.FileOrDash, Convert)  // write a program as text or as binary

data Convert {
  out: cli.File?,  // write to this file, and not to standard output
  binary: Bool,    // write binary, and not text
}

Whittle is cli.Cli { command as "COMMAND" }
Convert is cli.Cli { out as "-o --out FILE" }

// Why a command couldn't do its work, in words for the user.
data Trouble { message: Text }

const trouble_code: u8 = 2

fn load(file: cli.FileOrDash) -> Program {
  // Positions have 32 bits, and every instruction and operand takes at least a byte.
  contents = io.reader_or_stdin(file.path()).read_all(max_bytes: u32.max_value())
  if binary.is_binary(contents) {
    return binary.decode(contents) catch e {
      fail Trouble { message: "{file.text()}: byte {e.offset}: {e.damage.message}" }
    }
  }

  listing = assembly.parse(contents) catch e {
    fail Trouble { message: "{file.text()}: line {e.line}: {e.message}" }
  }

  listing.program
}

fn save(program: Program, out: cli.File?, is_binary: Bool) {
  bytes = if is_binary { binary.encode(program) } else { assembly.print(program).into_bytes() }
  io.save_or_print(out?.path(), add => add(bytes))
}

fn refuse_overwriting(file: cli.FileOrDash, out: cli.File?) {
  if file.path() is some(input) and out is some(output) and io.is_same_file(input, output.path()) {
    fail Trouble { message: "the output would overwrite the input" }
  }
}

fn convert(file: cli.FileOrDash, options: Convert) -> u8 {
  refuse_overwriting(file, options.out)
  save(load(file), options.out, options.binary)
  0
}

fn run(command: Command) -> u8 {
  match command {
    :convert(file, options) => convert(file, options)
  }
}

fn main() -> u8 {
  options = cli.read<Whittle>("whittle") catch e { return cli.report(e) }
  run(options.command) catch e {
    match e {
      Trouble(trouble) =>
        io.report(trouble_code, "whittle: {system.unquoted_line(trouble.message)}")
      io.Error(error) => io.report(trouble_code, "whittle: {error}")
    }
  }
}
