// Tries ever smaller cuts, and keeps each that leaves the program failing in the same way.
import sha256
import ./binary
import ./bytecode { Program }
import ./cuts { Kind, Site }
import ./passes { Error, Pass }
import ./size { ProgramSize }
import ./verifier { Verified }

pub type Ending = minimal | out_of_budget

// One test of a candidate, which was made by cutting at this many sites.
pub data Trial { number: Size, kind: Kind, sites: Size, candidate: read Verified, error: Error? }

// Candidates are remembered by their SHA-256, since thousands of large ones wouldn't fit in memory.
type Digest = [u8; 32]

fn digest_of(program: Program) -> Digest { sha256.sha256(binary.encode(program)) }

pub type Search {
  pass: Pass,
  budget: Size,
  pub readonly error: Error,
  pub readonly best: Verified,
  best_size: ProgramSize,
  pub readonly tests: Size = 0,
  // How many candidates needed no test, as they had been rejected before.
  pub readonly recalled: Size = 0,
  // One that was accepted can't come up again, since every later candidate is smaller.
  rejected: Set<Digest> = Set(),
}

type OutOfBudget {}

// Returns none if the pass doesn't fail on the input. This run isn't charged to the budget.
pub fn Search.start(take input: Verified, pass: Pass, budget: Size) -> Search? {
  error = try pass.error_on(input)
  best_size = size.of(input.program)
  Search { pass, budget, error, best: input, best_size }
}

pub fn Search.reduce(edit self, observe: fn(Trial)) -> Ending {
  {
    // A cut of an operand removes nothing, so it waits until the program is small and tests are
    // cheap.
    @cut_in_batches(Kind.all.filter(kind => not kind.is_on_operands()), observe)
    @cut_in_batches(Kind.all.filter(kind => kind.is_on_operands()), observe)
    @cut_singly(observe)
  } catch _ {
    return :out_of_budget
  }

  :minimal
}

// Cuts each kind's sites all at once, then in halves, then in quarters and so on. A kind is
// repeated for as long as it removes an eighth of the program, so a failure in one place is found
// by bisection.
fn Search.cut_in_batches(edit self, kinds: [Kind], observe: fn(Trial)) fails OutOfBudget {
  var parts = 1
  while kinds.any(kind => cuts.sites(@best, kind).size > parts) {
    for kind in kinds {
      loop {
        before = @best_size.instructions
        _ = @sweep(kind, parts, observe)
        if @best_size.instructions >= before - before / 8 { break }
      }
    }

    parts *= 2
  }
}

// One cut can make way for another, so this goes on until a whole round has changed nothing.
fn Search.cut_singly(edit self, observe: fn(Trial)) fails OutOfBudget {
  loop {
    var has_shrunk = false
    for kind in Kind.all {
      if @sweep(kind, parts: none, observe) { has_shrunk = true }
    }

    if not has_shrunk { return }
  }
}

// Splits a kind's sites into this many batches, or with none into single sites, and tries each.
// It goes backward, so that a cut seldom moves the sites that are still to come. Returns whether
// any was accepted.
fn Search.sweep(edit self, kind: Kind, parts: Int?, observe: fn(Trial)) -> Bool fails OutOfBudget {
  var sites = cuts.sites(@best, kind), has_shrunk = false
  width = if parts is some(count) { sites.size.ceil_div(count) } else { 1 }
  var end = sites.size
  while end > 0 {
    start = max(end - width, 0)
    if @attempt(kind, sites[start..end], observe) {
      sites = cuts.sites(@best, kind)
      has_shrunk = true
    }

    end = min(start, sites.size)
  }

  has_shrunk
}

// Returns whether the cut was accepted.
fn Search.attempt(edit self, kind: Kind, sites: [Site], observe: fn(Trial)) -> Bool
    fails OutOfBudget {
  program = cuts.apply(@best, kind, sites)
  candidate_size = size.of(program)
  if not candidate_size.is_below(@best_size) { return false }
  digest = digest_of(program)
  if @rejected.has(digest) {
    @recalled += 1
    return false
  }

  if @tests == @budget { fail OutOfBudget {} }
  candidate = verifier.verify(program) catch defect {
    panic("{kind.name} broke the program: {verifier.describe(defect.op, defect.problem)}")
  }

  @tests += 1
  error = @pass.error_on(candidate)
  observe(Trial { number: @tests, kind, sites: sites.size, candidate, error })
  if error != @error {
    @rejected.add(digest)
    return false
  }

  @best = candidate
  @best_size = candidate_size
  true
}
