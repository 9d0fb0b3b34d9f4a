// Reads and writes the programs that the user names, as text or as binary.
import cli
import io
import ../assembly
import ../binary
import ../verifier { Verified }
import ./report { Trouble }

pub fn load(file: cli.FileOrDash) -> Verified {
  contents = io.reader_or_stdin(file.path()).read_all(binary.max_bytes)
  name = file.text()
  if binary.is_binary(contents) { load_binary(name, contents) } else { load_text(name, contents) }
}

fn load_binary(name: Str, contents: [u8]) -> Verified {
  program = binary.decode(contents) catch e {
    fail Trouble { message: "{name}: byte {e.offset}: {e.damage.message}" }
  }

  verifier.verify(program) catch e {
    fail Trouble { message: "{name}: instruction {e.at}: {verifier.describe(e.op, e.problem)}" }
  }
}

fn load_text(name: Str, contents: [u8]) -> Verified {
  listing = assembly.parse(contents) catch e {
    fail Trouble { message: "{name}: line {e.line}: {e.message}" }
  }

  verifier.verify(take listing.program) catch e {
    line = listing.lines[e.at]
    fail Trouble { message: "{name}: line {line}: {verifier.describe(e.op, e.problem)}" }
  }
}

pub fn contents_of(verified: Verified, is_binary: Bool) -> List<u8> {
  program = verified.program
  if is_binary { binary.encode(program) } else { assembly.print(program).into_bytes() }
}

pub fn save(verified: Verified, out: cli.File?, is_binary: Bool) {
  claim never uses files except [io.save_or_print]
  claim before io.save_or_print(path, _) { identical(path, out?.path()) }
  claim if succeeds { io.save_or_print returned _ }

  bytes = contents_of(verified, is_binary)
  io.save_or_print(out?.path(), add => add(bytes))
}

// Ends a save that was only a trial.
pub data Abandoned {}

// Fails if the output can't be written, by starting a save and abandoning it. A pipe or a device is
// left alone, since its reader would take that for the end.
pub fn try_output(out: cli.File?) {
  claim io.save_or_print never returned _
  claim never uses files except [files.read, io.save_or_print]

  path = out?.path() else return
  if io.stat(path) is some(stat) and stat.kind is not :file | :folder { return }
  io.save_or_print(path, _ => fail Abandoned {}) catch Abandoned(_) {}
}
