// The `reduce` command. Its claims carry the search's through to the files that it reads and
// writes.
import cli
import io
import ../machine { Outcome, default_steps }
import ../passes { Pass }
import ../search { Ending, Search, Trial }
import ../size
import ../verifier { Verified }
import ../wrong_code
import ./guard { refuse_overwriting }
import ./keep { Keeping }
import ./report { out_of_budget_code, report_uncompared, verdict_code }
import ./storage { load, save, try_output }

pub data Options {
  pass: Pass,                   // the pass that fails
  budget: Size = 10_000,        // test at most N candidates
  steps: Size = default_steps,  // allow each run of a program N steps
  out: cli.File?,               // write to this file, and not to standard output
  keep: cli.File?,              // save each accepted candidate in this folder
  binary: Bool,                 // write binary, and not text
  verbose: Bool,                // report each test
}

pub Options is cli.Cli {
  pass as "-p --pass", out as "-o --out FILE", keep as "--keep FOLDER", verbose as "-v --verbose"
}

pub fn run(file: cli.FileOrDash, options: Options) -> u8 {
  // The terms of these are at the end of the file.
  claim before save(example, _, _) { is_true_to_input(example, file, options) }
  claim before save(example, _, _) { returns_if_wrong_code(example, options) }
  claim before save(example, _, _) { is_end_of_search(example, options) }
  claim before search.tell(trial, _) { is_rightly_accepted(trial, file, options) }
  claim before Pass.error_on(_, next, _) { is_untested(next) and is_prepared(options) }
  claim Search.reduce.calls.size <= 1
  claim if succeeds {
    is_within_budget(options) and has_earned_code(result, options)
  }

  claim if fails { is_within_budget(options) }

  prepare(file, options)
  input = load(file)
  input_size = input.program.code.size
  var search = Search.start(input, options.pass, options.budget, options.steps) catch e {
    report_no_failure(options.pass, e.outcome)
    return verdict_code
  }

  io.print_error("{options.pass.name}: {search.error.message()}")
  var has_skipped = false
  ending = search.reduce(trial => {
    // Just the accepted candidates are kept, and the search can't go on without that.
    claim before keep.save(candidate, folder, is_binary, source) {
      trial.is_accepted
        and identical(candidate, trial.candidate)
        and identical(options.keep?.path(), folder)
        and is_binary == options.binary
        and identical(source, file)
    }

    claim if succeeds and trial.is_accepted and options.keep is not none { keep.save returned _ }

    if options.verbose { report_trial(trial) }
    if trial.is_accepted and options.keep is some(folder) {
      keeping = keep.save(trial.candidate, folder.path(), options.binary, file)
      report_first_skip(keeping, edit has_skipped)
    }
  })

  save(search.best, options.out, options.binary)
  report_ending(search, ending, input_size)
  if ending is :minimal { 0 } else { out_of_budget_code }
}

// Finds out, before any work is done, whether there's somewhere safe for it to go.
fn prepare(file: cli.FileOrDash, options: Options) {
  refuse_overwriting(file, options.out)
  if options.keep is some(folder) {
    keep.prepare_folder(folder)

    // A path such as new/../input leads nowhere until its folder is made.
    refuse_overwriting(file, options.out)
  }

  try_output(options.out)
}

// ## Reports

fn report_no_failure(pass: Pass, outcome: Outcome) {
  io.print_error("whittle: {pass.name} doesn't fail on this program")
  report_uncompared(outcome)
}

fn report_trial(trial: Trial) {
  outcome = match trial.error {
    none => "no failure"
    some(error) => if trial.is_accepted { "accepted" } else { "another error: {error.message()}" }
  }

  cut = "{trial.kind.name} at {trial.sites.with_noun("site", "sites")}"
  io.print_error("test {trial.number}: {cut} leaves {trial.candidate.program.code.size}: {outcome}")
}

fn report_first_skip(keeping: Keeping, edit has_skipped: Bool) {
  if keeping is :skipped(name) and not has_skipped {
    io.print_error("whittle: skipped keeping {name}, since that would overwrite the input")
    has_skipped = true
  }
}

fn report_ending(search: Search, ending: Ending, input_size: Int) {
  sizes = "{input_size} -> {search.best.program.code.size} instructions"
  tests = search.tests.with_noun("test", "tests")
  io.print_error("{sizes} in {tests}, and {search.recalled} saved by remembering")
  match ending {
    :minimal => io.print_error("minimal: no single cut keeps the error")
    :out_of_budget => {
      // With the same budget, the next run might only repeat this one's tests.
      larger = max(2 * search.budget, 1)
      io.print_error("the budget ran out: to go on, reduce the output with --budget {larger}")
    }
  }
}

// ## What the claims mean

spec fn fails_alike(program: Verified, original: Verified, options: Options) -> Bool {
  error = options.pass.error_on(program, options.steps)
  error is not none and error == options.pass.error_on(original, options.steps)
}

// What's written fails just as what was read does, and is no larger.
spec fn is_true_to_input(example: Verified, file: cli.FileOrDash, options: Options) -> Bool {
  any load(loaded) returned original {
    identical(loaded, file)
      and fails_alike(example, original, options)
      and not size.of(original.program).is_below(size.of(example.program))
  }
}

// An example of wrong code returns, within the user's steps.
spec fn returns_if_wrong_code(example: Verified, options: Options) -> Bool {
  any load(_) returned original {
    options.pass.error_on(original, options.steps) is not some(:wrong_code(_))
      or wrong_code.behavior_of(example, options.steps).outcome is :returns(_)
  }
}

// The example is what the search ended with, and so is minimal if the search said so.
spec fn is_end_of_search(example: Verified, options: Options) -> Bool {
  any Search.reduce(search, _) returned ending {
    identical(search.best, example)
      and search.pass == options.pass
      and (search.steps else options.steps) == options.steps
      and (ending is :out_of_budget or search.is_minimal())
  }
}

// If the search calls a candidate accepted, that has the input's error too.
spec fn is_rightly_accepted(trial: Trial, file: cli.FileOrDash, options: Options) -> Bool {
  not trial.is_accepted or any load(loaded) returned original {
    identical(loaded, file) and fails_alike(trial.candidate, original, options)
  }
}

// The pass hasn't been run on this program.
spec fn is_untested(next: Verified) -> Bool {
  every Pass.error_on(_, tested, _) returned _ { tested.program != next.program }
}

// The output has been tried, and so has any folder.
spec fn is_prepared(options: Options) -> Bool {
  try_output(options.out) returned _ and (options.keep is none or keep.prepare_folder returned _)
}

// The pass's first run, on the input, isn't charged to the budget.
spec fn is_within_budget(options: Options) -> Bool {
  Pass.error_on.calls.size <= options.budget + 1
}

// It either saves a minimal example, or spends the whole budget, or gives up because the pass
// doesn't fail.
spec fn has_earned_code(code: u8, options: Options) -> Bool {
  if code == 0 {
    save returned _ and Search.reduce returned :minimal
  } else if code == out_of_budget_code {
    save returned _ and Pass.error_on.calls.size == options.budget + 1
  } else {
    code == verdict_code
      and any load(_) returned input { options.pass.error_on(input, options.steps) is none }
  }
}
