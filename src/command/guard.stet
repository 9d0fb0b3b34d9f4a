// Makes sure that nothing is written to the input.
import cli
import io
import ./report { NowhereToReport, Trouble }

pub fn input_of(file: cli.FileOrDash) -> Path { file.path() else "/dev/stdin" }

fn output_of(out: cli.File?) -> Path { out?.path() else "/dev/stdout" }

fn standard_error() -> Path { "/dev/stderr" }

// The shell may have redirected any stream to the file that the other side uses.
pub fn refuse_overwriting(file: cli.FileOrDash, out: cli.File?) {
  // If the input is a file, the system has said that nothing is written or printed to it.
  claim if succeeds {
    any io.stat(read) returned stat {
      identical(read, input_of(file))
        and (stat?.kind != :file
          or (io.is_same_file(input_of(file), output_of(out)) returned false
            and io.is_same_file(input_of(file), standard_error()) returned false))
    }
  }

  input = input_of(file)
  output = output_of(out)

  // A terminal or a socket can be all the streams, and loses nothing by it.
  is_file = io.stat(input)?.kind == :file
  if is_file and io.is_same_file(input, standard_error()) { fail NowhereToReport {} }
  are_both_named = file.path() is not none and out is not none
  if (is_file or are_both_named) and io.is_same_file(input, output) {
    fail Trouble { message: "the output would overwrite the input" }
  }
}
