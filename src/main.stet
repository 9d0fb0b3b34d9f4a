// The command line. Only this module and those in command/ read or write anything.
import cli
import io
import system
import ./command/guard { refuse_overwriting }
import ./command/keep
import ./command/report { NowhereToReport, Trouble }
import ./command/storage { load, save, try_output }
import ./generator
import ./kinds { Kind }
import ./machine { Outcome }
import ./passes { Pass }
import ./runnable
import ./search { Search, Trial }
import ./size
import ./wrong_code

// Shrinks a bytecode program that makes an optimization pass fail.
data Whittle { command: Command }

type Command =
  | reduce(file: cli.FileOrDash, Reduce)    // shrink a program that makes a pass fail
  | run(file: cli.FileOrDash, Run)          // say whether a pass fails on a program
  | exec(file: cli.FileOrDash, Exec)        // run a program
  | passes                                  // list the passes
  | cuts                                    // list the kinds of cut
  | convert(file: cli.FileOrDash, Convert)  // write a program as text or as binary
  | generate(Generate)                      // write a random program

const default_steps = 10_000_000

data Reduce {
  pass: Pass,                   // the pass that fails
  budget: Size = 10_000,        // test at most N candidates
  steps: Size = default_steps,  // allow each run of a program N steps
  out: cli.File?,               // write to this file, and not to standard output
  keep: cli.File?,              // save each accepted candidate in this folder
  binary: Bool,                 // write binary, and not text
  verbose: Bool,                // report each test
}

data Run {
  pass: Pass,                   // the pass to run
  steps: Size = default_steps,  // allow each run of a program N steps
}

data Exec {
  steps: Size = default_steps,  // stop after N steps
}

data Convert {
  out: cli.File?,  // write to this file, and not to standard output
  binary: Bool,    // write binary, and not text
}

data Generate {
  seed: u64 = 1,                      // choose the program
  functions: generator.Count = 1000,  // write N functions
  blocks: generator.Count = 8,        // give each function up to N blocks
  runnable: Bool,                     // write a program that runs every function and returns
  out: cli.File?,                     // write to this file, and not to standard output
  binary: Bool,                       // write binary, and not text
} where functions * blocks <= generator.max_blocks, "that's more blocks than the format can hold"

Whittle is cli.Cli { command as "COMMAND" }

Reduce is cli.Cli {
  pass as "-p --pass", out as "-o --out FILE", keep as "--keep FOLDER", verbose as "-v --verbose"
}

Run is cli.Cli { pass as "-p --pass" }
Convert is cli.Cli { out as "-o --out FILE" }
Generate is cli.Cli { out as "-o --out FILE" }

// The exit codes. The first is for a pass that fails in `run`, or that doesn't in `reduce`, and for
// a program that doesn't return in `exec`.
const verdict_code: u8 = 1
const trouble_code: u8 = 2
const out_of_budget_code: u8 = 3

// No command reads a file that it would go on to print to.
claim before load(file) { refuse_overwriting(file: file) returned _ }

// Only `save` and `keep.save` write a file, and only one that was compared with the input.
// `try_output` and `prepare_folder` start to, but never finish.
claim never uses files except [files.read, save, keep.save, try_output, keep.prepare_folder]

claim before save(_, out, _) {
  every load(file) returned _ { refuse_overwriting(file, out) returned _ }
}

// A print to the Console can't fail, and so would lose output quietly.
claim never uses Console except [cli.read, cli.report, io.save_or_print, io.with_stdout]

// Claims count the pass's runs by `error_on`, so there mustn't be another way to run it.
claim never uses Pass.run except [Pass.error_on]

fn reduce(file: cli.FileOrDash, options: Reduce) -> u8 {
  // What's written fails just as what was read does, and is no larger.
  claim before save(example, _, _) {
    any load(loaded) returned original {
      identical(loaded, file)
        and options.pass.error_on(example, options.steps) is not none
        and options.pass.error_on(example, options.steps)
          == options.pass.error_on(original, options.steps)
        and not size.of(original.program).is_below(size.of(example.program))
    }
  }

  // An example of wrong code returns, within the user's steps.
  claim before save(example, _, _) {
    any load(_) returned original {
      options.pass.error_on(original, options.steps) is not some(:wrong_code(_))
        or wrong_code.behavior_of(example, options.steps).outcome is :returns(_)
    }
  }

  // Each candidate that the search calls accepted has the input's error too.
  claim before search.tell(trial, _) {
    not trial.is_accepted or any load(loaded) returned original {
      identical(loaded, file)
        and options.pass.error_on(trial.candidate, options.steps) is not none
        and options.pass.error_on(trial.candidate, options.steps)
          == options.pass.error_on(original, options.steps)
    }
  }

  // The example is what the search ended with, and so is minimal if the search said so.
  claim Search.reduce.calls.size <= 1
  claim before save(example, _, _) {
    any Search.reduce(search, _) returned ending {
      identical(search.best, example)
        and search.pass == options.pass
        and (search.steps else options.steps) == options.steps
        and (ending is :out_of_budget or search.is_minimal())
    }
  }

  claim if succeeds and result == 0 { save returned _ and Search.reduce returned :minimal }

  // The pass's first run, on the input, isn't charged to the budget.
  claim if succeeds { Pass.error_on.calls.size <= options.budget + 1 }
  claim if fails { Pass.error_on.calls.size <= options.budget + 1 }
  claim if succeeds and result == out_of_budget_code {
    save returned _ and Pass.error_on.calls.size == options.budget + 1
  }

  // The pass is never run on the same program twice.
  claim before Pass.error_on(_, next, _) {
    every Pass.error_on(_, tested, _) returned _ { tested.program != next.program }
  }

  // No work is done for an output that hasn't been tried.
  claim before Pass.error_on(_, _, _) { try_output(options.out) returned _ }
  claim before Pass.error_on(_, _, _) { options.keep is none or keep.prepare_folder returned _ }

  // It only gives up if the pass doesn't fail.
  claim if succeeds and result != 0 and result != out_of_budget_code {
    result == verdict_code
      and any load(_) returned input { options.pass.error_on(input, options.steps) is none }
  }

  refuse_overwriting(file, options.out)
  if options.keep is some(folder) {
    keep.prepare_folder(folder)

    // A path such as new/../input leads nowhere until its folder is made.
    refuse_overwriting(file, options.out)
  }

  try_output(options.out)
  input = load(file)
  input_size = input.program.code.size
  var search = Search.start(input, options.pass, options.budget, options.steps) catch e {
    io.print_error("whittle: {options.pass.name} doesn't fail on this program")
    report_uncompared(e.outcome)
    return verdict_code
  }

  io.print_error("{options.pass.name}: {search.error.message()}")
  var has_skipped = false
  ending = search.reduce(trial => {
    // Just the accepted candidates are kept, and the search can't go on without that.
    claim before keep.save(candidate, folder, is_binary, source) {
      trial.is_accepted
        and identical(candidate, trial.candidate)
        and identical(options.keep?.path(), folder)
        and is_binary == options.binary
        and identical(source, file)
    }

    claim if succeeds and trial.is_accepted and options.keep is not none { keep.save returned _ }

    if options.verbose { report_trial(trial) }
    if trial.is_accepted and options.keep is some(folder) {
      keeping = keep.save(trial.candidate, folder.path(), options.binary, file)
      if keeping is :skipped(name) and not has_skipped {
        io.print_error("whittle: skipped keeping {name}, since that would overwrite the input")
        has_skipped = true
      }
    }
  })

  save(search.best, options.out, options.binary)

  sizes = "{input_size} -> {search.best.program.code.size} instructions"
  io.print_error(
    "{sizes} in {search.tests.with_noun("test", "tests")}, and {search.recalled} saved by remembering"
  )
  match ending {
    :minimal => {
      io.print_error("minimal: no single cut keeps the error")
      0
    }
    :out_of_budget => {
      // With the same budget, the next run might only repeat this one's tests.
      larger = max(2 * options.budget, 1)
      io.print_error("the budget ran out: to go on, reduce the output with --budget {larger}")
      out_of_budget_code
    }
  }
}

fn report_trial(trial: Trial) {
  outcome = match trial.error {
    none => "no failure"
    some(error) => if trial.is_accepted { "accepted" } else { "another error: {error.message()}" }
  }

  cut = "{trial.kind.name} at {trial.sites.with_noun("site", "sites")}"
  io.print_error("test {trial.number}: {cut} leaves {trial.candidate.program.code.size}: {outcome}")
}

// A pass that doesn't fail on a program is only cleared of wrong code if that program returns.
fn report_uncompared(outcome: Outcome) {
  if outcome is not :returns(_) { io.print_error("not compared: {outcome.message()}") }
}

fn run_pass(file: cli.FileOrDash, options: Run) -> u8 {
  refuse_overwriting(file, out: none)
  source = load(file)
  error = options.pass.error_on(source, options.steps)
  io.with_stdout(add => add("{options.pass.name}: {error?.message() else "ok"}\n"))
  if error is not none { return verdict_code }
  report_uncompared(wrong_code.behavior_of(source, options.steps).outcome)
  0
}

fn exec(file: cli.FileOrDash, options: Exec) -> u8 {
  refuse_overwriting(file, out: none)
  source = load(file)
  var code = verdict_code
  io.with_stdout(add => {
    outcome = machine.run(source, options.steps, event => {
      if event is :prints(number) { add("{number}\n") }
    })

    add("{outcome.message()}\n")
    if outcome is :returns(_) { code = 0 }
  })

  code
}

fn list_passes() -> u8 {
  io.with_stdout(add => for pass in Pass.all { add("{pass.name.pad_end(8)} {pass.summary}\n") })
  0
}

fn list_cuts() -> u8 {
  io.with_stdout(add => for kind in Kind.all { add("{kind.name.pad_end(17)}{kind.summary()}\n") })
  0
}

fn convert(file: cli.FileOrDash, options: Convert) -> u8 {
  refuse_overwriting(file, options.out)
  save(load(file), options.out, options.binary)
  0
}

fn generate(options: Generate) -> u8 {
  generated = if options.runnable {
    runnable.generate(options.seed, options.functions, options.blocks)
  } else {
    generator.generate(options.seed, options.functions, options.blocks)
  }

  save(generated, options.out, options.binary)
  0
}

fn dispatch(command: Command) -> u8 {
  match command {
    :reduce(file, options) => reduce(file, options)
    :run(file, options) => run_pass(file, options)
    :exec(file, options) => exec(file, options)
    :passes => list_passes()
    :cuts => list_cuts()
    :convert(file, options) => convert(file, options)
    :generate(options) => generate(options)
  }
}

fn main() -> u8 {
  // The command is one call of `reduce`, with the user's options, and exits with its code.
  claim reduce.calls.size <= 1
  claim after cli.read<Whittle>(_, _, _, _, _) returned asked {
    asked.command is not :reduce(_, _) or reduce called
  }

  claim before reduce(file, options) {
    any cli.read<Whittle>(_, _, _, _, _) returned asked {
      identical(asked.command, :reduce(file, options))
    }
  }

  claim every reduce(_, _) returned code { result == code }
  claim every reduce(_, _) failed _ { result == trouble_code }

  options = cli.read<Whittle>("whittle") catch e { return cli.report(e) }
  dispatch(options.command) catch e {
    match e {
      Trouble(trouble) =>
        io.report(trouble_code, "whittle: {system.unquoted_line(trouble.message)}")
      NowhereToReport(_) => trouble_code
      io.Error(error) => io.report(trouble_code, "whittle: {error}")
    }
  }
}
