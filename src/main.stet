// The command line. Only this module and those in command/ read or write anything.
import cli
import io
import system
import ./command/guard { refuse_overwriting }
import ./command/keep
import ./command/reduce
import ./command/report { NowhereToReport, Trouble, report_uncompared, trouble_code, verdict_code }
import ./command/storage { load, save, try_output }
import ./generator
import ./kinds { Kind }
import ./machine { default_steps }
import ./passes { Pass }
import ./runnable
import ./wrong_code

// Shrinks a bytecode program that makes an optimization pass fail.
data Whittle { command: Command }

type Command =
  | reduce(file: cli.FileOrDash, reduce.Options)  // shrink a program that makes a pass fail
  | run(file: cli.FileOrDash, Run)                // say whether a pass fails on a program
  | exec(file: cli.FileOrDash, Exec)              // run a program
  | passes                                        // list the passes
  | cuts                                          // list the kinds of cut
  | convert(file: cli.FileOrDash, Convert)        // write a program as text or as binary
  | generate(Generate)                            // write a random program

data Run {
  pass: Pass,                   // the pass to run
  steps: Size = default_steps,  // allow each run of a program N steps
}

data Exec {
  steps: Size = default_steps,  // stop after N steps
}

data Convert {
  out: cli.File?,  // write to this file, and not to standard output
  binary: Bool,    // write binary, and not text
}

data Generate {
  seed: u64 = 1,                      // choose the program
  functions: generator.Count = 1000,  // write N functions
  blocks: generator.Count = 8,        // give each function up to N blocks
  runnable: Bool,                     // write a program that runs every function and returns
  out: cli.File?,                     // write to this file, and not to standard output
  binary: Bool,                       // write binary, and not text
} where functions * blocks <= generator.max_blocks, "that's more blocks than the format can hold"

Whittle is cli.Cli { command as "COMMAND" }

Run is cli.Cli { pass as "-p --pass" }
Convert is cli.Cli { out as "-o --out FILE" }
Generate is cli.Cli { out as "-o --out FILE" }

// No command reads a file that it would go on to print to.
claim before load(file) { refuse_overwriting(file: file) returned _ }

// Only `save` and `keep.save` write a file, and only one that was compared with the input.
// `try_output` and `prepare_folder` start to, but never finish.
claim never uses files except [files.read, save, keep.save, try_output, keep.prepare_folder]

claim before save(_, out, _) {
  every load(file) returned _ { refuse_overwriting(file, out) returned _ }
}

// A print to the Console can't fail, and so would lose output quietly.
claim never uses Console except [cli.read, cli.report, io.save_or_print, io.with_stdout]

// Claims count the pass's runs by `error_on`, so there mustn't be another way to run it.
claim never uses Pass.run except [Pass.error_on]

fn run_pass(file: cli.FileOrDash, options: Run) -> u8 {
  refuse_overwriting(file, out: none)
  source = load(file)
  error = options.pass.error_on(source, options.steps)
  io.with_stdout(add => add("{options.pass.name}: {error?.message() else "ok"}\n"))
  if error is not none { return verdict_code }
  report_uncompared(wrong_code.behavior_of(source, options.steps).outcome)
  0
}

fn exec(file: cli.FileOrDash, options: Exec) -> u8 {
  refuse_overwriting(file, out: none)
  source = load(file)
  var code = verdict_code
  io.with_stdout(add => {
    outcome = machine.run(source, options.steps, event => {
      if event is :prints(number) { add("{number}\n") }
    })

    add("{outcome.message()}\n")
    if outcome is :returns(_) { code = 0 }
  })

  code
}

fn list_passes() -> u8 {
  io.with_stdout(add => for pass in Pass.all { add("{pass.name.pad_end(8)} {pass.summary}\n") })
  0
}

fn list_cuts() -> u8 {
  io.with_stdout(add => for kind in Kind.all { add("{kind.name.pad_end(17)}{kind.summary()}\n") })
  0
}

fn convert(file: cli.FileOrDash, options: Convert) -> u8 {
  refuse_overwriting(file, options.out)
  save(load(file), options.out, options.binary)
  0
}

fn generate(options: Generate) -> u8 {
  generated = if options.runnable {
    runnable.generate(options.seed, options.functions, options.blocks)
  } else {
    generator.generate(options.seed, options.functions, options.blocks)
  }

  save(generated, options.out, options.binary)
  0
}

fn dispatch(command: Command) -> u8 {
  match command {
    :reduce(file, options) => reduce.run(file, options)
    :run(file, options) => run_pass(file, options)
    :exec(file, options) => exec(file, options)
    :passes => list_passes()
    :cuts => list_cuts()
    :convert(file, options) => convert(file, options)
    :generate(options) => generate(options)
  }
}

fn main() -> u8 {
  // The command is one call of `reduce.run`, with the user's options, and exits with its code.
  claim reduce.run.calls.size <= 1
  claim after cli.read<Whittle>(_, _, _, _, _) returned asked {
    asked.command is not :reduce(_, _) or reduce.run called
  }

  claim before reduce.run(file, options) {
    any cli.read<Whittle>(_, _, _, _, _) returned asked {
      identical(asked.command, :reduce(file, options))
    }
  }

  claim every reduce.run(_, _) returned code { result == code }
  claim every reduce.run(_, _) failed _ { result == trouble_code }

  options = cli.read<Whittle>("whittle") catch e { return cli.report(e) }
  dispatch(options.command) catch e {
    match e {
      Trouble(trouble) =>
        io.report(trouble_code, "whittle: {system.unquoted_line(trouble.message)}")
      NowhereToReport(_) => trouble_code
      io.Error(error) => io.report(trouble_code, "whittle: {error}")
    }
  }
}
