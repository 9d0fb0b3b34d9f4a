// Tries ever smaller cuts, and keeps each that leaves the program failing in the same way.
//
// `reduce` cuts in batches and then singly. Both do that by a `sweep` of each kind's sites, which
// makes an `attempt` at each batch. All five begin with the same three claims, whose terms are at
// the end of this file, and the claims after those are what each adds. The two with `before` can't
// be named, and the proof needs them at each level.
part proofs/search

import sha256
import ./binary
import ./bytecode { Program }
import ./cuts { Site }
import ./history { History }
import ./kinds { Kind }
import ./machine { Outcome }
import ./passes { Error, Pass }
import ./size { ProgramSize }
import ./verifier { Verified }
import ./wrong_code

pub type Ending = minimal | out_of_budget

// One test of a candidate, which was made by cutting at this many sites.
pub data Trial {
  number: Size,
  kind: Kind,
  sites: Size,
  candidate: read Verified,
  error: Error?,
  is_accepted: Bool,
}

// Candidates are remembered by their SHA-256, since thousands of large ones wouldn't fit in memory.
type Digest = [u8; 32]

fn digest_of(program: Program) -> Digest {
  claim result == sha256.sha256(binary.encode(program))

  sha256.sha256(binary.encode(program))
}

fn history_of(source: Verified, steps: Size?) -> History? { history.of(source, try steps) }

pub type Search {
  pub readonly pass: Pass,
  pub readonly budget: Size,
  pub readonly error: Error,
  // This is none unless the error is wrong code, since no other needs a candidate to be run.
  pub readonly steps: Size?,
  pub readonly best: Verified,
  best_size: ProgramSize,
  pub readonly run: History?,
  pub readonly tests: Size = 0,
  // How many candidates needed no test, as they had been rejected before.
  pub readonly recalled: Size = 0,
  // One that was accepted can't come up again, since every later candidate is smaller.
  rejected: Set<Digest> = Set(),
  // For each of those digests, the program that had it. This takes no memory, and lets a claim say
  // that a candidate with such a digest is either that program, or a collision with it.
  witnesses: ProofOnly<SpecMap<Digest, Program>> = proof_only(SpecMap<Digest, Program>()),
}
  claim @pass.error_on(@best, @steps) == @error
  claim (@steps is not none) == (@error is :wrong_code(_))
  claim @best_size == size.of(@best.program)
  claim identical(@run, history_of(@best, @steps))
  claim @tests <= @budget

  // A digest is only remembered for a program that doesn't fail with the error.
  claim every digest in @rejected {
    @witnesses.get(digest) is some(witness)
      and digest_of(witness) == digest
      and is_without(@error, @pass, @steps, witness)
  }

type OutOfBudget {}

// The pass doesn't fail on the input, and this is how a run of the input ends.
pub data NoFailure { outcome: Outcome }

// This run of the pass isn't charged to the budget.
pub fn Search.start(take input: Verified, pass: Pass, budget: Size, steps: Size) -> Search
    fails NoFailure {
  claim fails == (pass.error_on(old input, steps) is none)
  claim Pass.error_on.calls.size == 1
  claim if succeeds {
    identical(result.best, old input)
      and result.pass == pass
      and result.budget == budget
      and result.error == pass.error_on(old input, steps)
      and (result.steps else steps) == steps
      and result.tests == 0
  }

  error = pass.error_on(input, steps)
    else fail NoFailure { outcome: wrong_code.behavior_of(input, steps).outcome }

  needed_steps = if error is :wrong_code(_) { steps } else { none }
  best_size = size.of(input.program)
  run = history_of(input, needed_steps)
  Search { pass, budget, error, steps: needed_steps, best: input, best_size, run }
}

// Shrinks `best` as far as it can, and tells `observe` of each test before it makes the next. It
// stops if that fails.
pub fn Search.reduce<E>(edit self, observe: fn(Trial) fails E) -> Ending fails E {
  claim @has_kept_rules(old self, succeeds, succeeds and result is :out_of_budget)
  claim before Pass.error_on(_, candidate, _) { is_new(candidate.program, old self) }
  claim before tell(trial, _) { (old self).agrees_with(trial) }

  claim not size.of((old self).best.program).is_below(size.of(@best.program))
  claim if succeeds and result is :minimal { @is_minimal() }

  {
    @cut_in_batches(Kind.all.filter(kind => kind.start is not :late), observe)
    @cut_in_batches(Kind.all.filter(kind => kind.start is :late), observe)
    @cut_singly(observe)
  } catch OutOfBudget(_) {
    return :out_of_budget
  }

  proof @ruling_out_is_enough()
  :minimal
}

// Cuts each kind's sites all at once, then in halves, then in quarters and so on. A kind is
// repeated for as long as it removes an eighth of the program, so a failure in one place is found
// by bisection.
fn Search.cut_in_batches<E>(edit self, kinds: [Kind], observe: fn(Trial) fails E)
    fails OutOfBudget | E {
  claim @has_kept_rules(old self, succeeds, fails OutOfBudget)
  claim before Pass.error_on(_, candidate, _) { is_new(candidate.program, old self) }
  claim before tell(trial, _) { (old self).agrees_with(trial) }

  var parts = 1
  while kinds.any(kind => cuts.sites(@best, @run, kind).size > parts) {
    invariant @can_go_on(old self)

    for kind in kinds {
      if parts == 1 and kind.start is :halves { continue }
      loop {
        invariant @can_go_on(old self)

        before = @best_size.instructions
        _ = @sweep(kind, parts, observe)
        if @best_size.instructions >= before - before / 8 { break }
      }
    }

    parts *= 2
  }
}

// One cut can make way for another, so this goes on until a whole round has changed nothing.
fn Search.cut_singly<E>(edit self, observe: fn(Trial) fails E) fails OutOfBudget | E {
  claim @has_kept_rules(old self, succeeds, fails OutOfBudget)
  claim before Pass.error_on(_, candidate, _) { is_new(candidate.program, old self) }
  claim before tell(trial, _) { (old self).agrees_with(trial) }

  claim if succeeds {
    every kind: Kind { @rules_out_each(kind) }
  }

  loop {
    var has_shrunk = false
    for done, kind in Kind.all {
      invariant @can_go_on(old self)
      invariant has_shrunk
        or every earlier: Kind { Int(earlier) >= done or @rules_out_each(earlier) }

      if @sweep(kind, parts: none, observe) { has_shrunk = true }
    }

    if not has_shrunk { return }
  }
}

// Splits a kind's sites into this many batches, or with none into single sites, and tries each.
// It goes backward, so that a cut seldom moves the sites that are still to come. Returns whether
// any was accepted.
fn Search.sweep<E>(edit self, kind: Kind, parts: Int?, observe: fn(Trial) fails E) -> Bool
    fails OutOfBudget | E {
  proved require (parts else 1) > 0
  claim @has_kept_rules(old self, succeeds, fails OutOfBudget)
  claim before Pass.error_on(_, candidate, _) { is_new(candidate.program, old self) }
  claim before tell(trial, _) { (old self).agrees_with(trial) }

  claim if succeeds and not result {
    @stays_at(old self) and (parts is not none or @rules_out_each(kind))
  }

  var sites = cuts.sites(@best, @run, kind), has_shrunk = false
  width = if parts is some(count) { sites.size.ceil_div(count) } else { 1 }
  var end = sites.size
  spec first_sites = sites
  while end > 0 {
    invariant @can_go_on(old self)
    invariant end <= sites.size and every site in sites { cuts.is_site(@best, @run, kind, site) }
    invariant has_shrunk or (@stays_at(old self) and sites == first_sites)
    invariant has_shrunk
      or parts is not none
      or every at in end..sites.size { @rules_out(kind, [sites[at]]) }

    start = max(end - width, 0)
    prove parts is not none or sites[start..end] == [sites[start]]
    proof cuts.some_are_sites(@best, @run, kind, sites, start, end)
    spec earlier = self
    if @attempt(kind, sites[start..end], observe) {
      sites = cuts.sites(@best, @run, kind)
      has_shrunk = true
    } else {
      proof @still_rules_out(earlier, kind)
      prove parts is not none or @rules_out(kind, [sites[start]])
      prove has_shrunk
        or parts is not none
        or every at in end..sites.size { @rules_out(kind, [sites[at]]) }
    }

    end = min(start, sites.size)
  }

  has_shrunk
}

// Returns whether the cut was accepted.
fn Search.attempt<E>(edit self, kind: Kind, sites: [Site], observe: fn(Trial) fails E) -> Bool
    fails OutOfBudget | E {
  proved require cuts.are_sites(@best, @run, kind, sites)
  claim @has_kept_rules(old self, succeeds, fails OutOfBudget)
  claim before Pass.error_on(_, candidate, _) { is_new(candidate.program, old self) }
  claim before tell(trial, _) { (old self).agrees_with(trial) }

  claim if succeeds and result { @best_size.is_below(old @best_size) }
  claim if succeeds and not result { @stays_at(old self) and @rules_out(kind, sites) }

  program = cuts.apply(@best, @run, kind, sites)
  digest = digest_of(program)
  if @rejected.has(digest) {
    @recalled += 1
    return false
  }

  if @tests == @budget { fail OutOfBudget {} }
  candidate = verifier.verify(program) catch defect {
    panic("{kind.name} broke the program: {verifier.describe(defect.op, defect.problem)}")
  }

  @tests += 1
  error = @pass.error_on(candidate, @steps)
  is_accepted = error == @error
  tell(Trial { number: @tests, kind, sites: sites.size, candidate, error, is_accepted }, observe)
  if not is_accepted {
    @rejected.add(digest)
    @witnesses = proof_only(@witnesses.with_entry(digest, candidate.program))
    return false
  }

  @best_size = size.of(candidate.program)
  @run = history_of(candidate, @steps)
  @best = candidate
  true
}

// Claims can't name the calls of a parameter, so always call the observer through this.
fn tell<E>(trial: Trial, observe: fn(Trial) fails E) fails E { observe(trial) }

// ## What the claims mean

// What holds after any part of a search, which began as `earlier`. If it neither returned nor ran
// out of budget, then the observer failed, and that left its last test unnoted.
spec fn Search.has_kept_rules(
  self,
  earlier: Search,
  has_returned: Bool,
  has_run_out: Bool,
) -> Bool {
  @follows(earlier)
    and Pass.error_on.calls.size == @tests - earlier.tests
    and (if has_returned or has_run_out { @has_noted_tests() })
    and if has_run_out { @tests == @budget }
}

// The same, between two of its parts.
spec fn Search.can_go_on(self, earlier: Search) -> Bool { @has_kept_rules(earlier, true, false) }

// The search has the same job as before, its program is the same or smaller, and it has forgotten
// nothing.
spec fn Search.follows(self, earlier: Search) -> Bool {
  @pass == earlier.pass
    and @budget == earlier.budget
    and @error == earlier.error
    and @steps == earlier.steps
    and (identical(@best, earlier.best) or size.is_smaller(@best.program, earlier.best.program))
    and every digest in earlier.rejected { @rejected.has(digest) }
}

// The search won't test this program from now on.
spec fn Search.is_past(self, program: Program) -> Bool {
  @rejected.has(digest_of(program)) or not size.is_smaller(program, @best.program)
}

// It won't come back to any program that this call has tested.
spec fn Search.has_noted_tests(self) -> Bool {
  every Pass.error_on(_, tested, _) returned _ { @is_past(tested.program) }
}

// The program wasn't tested before this call, when the search was `earlier`, nor during it.
spec fn is_new(program: Program, earlier: Search) -> Bool {
  not earlier.is_past(program)
    and every Pass.error_on(_, tested, _) returned _ { tested.program != program }
}

// The trial calls its candidate accepted just if that has the search's error.
spec fn Search.agrees_with(self, trial: Trial) -> Bool {
  trial.is_accepted == (@pass.error_on(trial.candidate, @steps) == @error)
}

// The program is well formed, and the pass doesn't fail on it with this error.
spec fn is_without(error: Error, pass: Pass, steps: Size?, program: Program) -> Bool {
  verifier.verify(program) returns verified and pass.error_on(verified, steps) != error
}

// Each single cut loses the error, unless this very search has met a collision of SHA-256.
pub spec fn Search.is_minimal(self) -> Bool {
  every kind: Kind {
    every site: Site {
      if cuts.is_site(@best, @run, kind, site) {
        cuts.apply(@best, @run, kind, [site]) returns _
          and @is_dead_end(cuts.apply(@best, @run, kind, [site]))
      }
    }
  }
}

spec fn Search.is_dead_end(self, candidate: Program) -> Bool {
  is_without(@error, @pass, @steps, candidate) or @has_collision(candidate)
}

// A rejected program has other bytes than this one, but the same digest.
spec fn Search.has_collision(self, program: Program) -> Bool {
  @witnesses.get(digest_of(program)) is some(witness)
    and digest_of(witness) == digest_of(program)
    and binary.file_bytes(witness) != binary.file_bytes(program)
}
