// The command line. Only this module reads or writes anything.
import cli
import io
import system
import ./assembly
import ./bytecode { Program }

// Shrinks a bytecode program that makes an optimization pass fail.
data Whittle { command: Command }

type Command =
  | convert(file: cli.FileOrDash)  // write a program again

Whittle is cli.Cli { command as "COMMAND" }

// Why a command couldn't do its work, in words for the user.
data Trouble { message: Text }

const trouble_code: u8 = 2

fn load(file: cli.FileOrDash) -> Program {
  contents = io.reader_or_stdin(file.path()).read_all()
  listing = assembly.parse(contents) catch e {
    fail Trouble { message: "{file.text()}: line {e.line}: {e.message}" }
  }

  listing.program
}

fn run(command: Command) -> u8 {
  match command {
    :convert(file) => io.write_stdout(assembly.print(load(file)))
  }

  0
}

fn main() -> u8 {
  options = cli.read<Whittle>("whittle") catch e { return cli.report(e) }
  run(options.command) catch e {
    match e {
      Trouble(trouble) =>
        io.report(trouble_code, "whittle: {system.unquoted_line(trouble.message)}")
      io.Error(error) => io.report(trouble_code, "whittle: {error}")
    }
  }
}
