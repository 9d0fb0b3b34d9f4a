// Finds and makes the cuts that kinds.stet lists. A kind has a list of sites, and can be made at
// any of them, or at many at once. Whichever are chosen, the program stays well formed.
//
// The cuts for wrong code are only available with the history of the program's run.
import ./bytecode { Operand, Program, Type }
import ./constants
import ./history { Call, History }
import ./kinds { Analysis, Constant, Exit, Kind, Repeat, Substitute }
import ./lineage
import ./offset
import ./patch { Patch }
import ./size
import ./splice
import ./verifier { Verified }
import ./well_formed { has_one_way_in }

// The position of an instruction, or for `simplify_operand`, the index of an operand.
pub type Site = u32

// Where each kind of cut is available. This goes by the kinds' names, and not by their rows, so
// that a slip in the table can't change it too.
pub spec fn is_site(source: Verified, run: History?, kind: Kind, at: Int) -> Bool {
  opaque

  program = source.program
  if kind is :tied_operand | :zero_operand | :one_operand | :halve_operand {
    operand = program.operands.get(at) else return false
    return match (kind, operand) {
      (:zero_operand | :one_operand, :value(_)) => true
      (:tied_operand, :value(_)) => run is some(seen) and seen.last_ties.has(at)
      (:zero_operand, :bool(truth)) => truth
      (:zero_operand | :halve_operand, :int(number)) => number != 0
      (:one_operand, :int(number)) => number != 0 and number != 1
      else => false
    }
  }

  instruction = program.code.get(at) else return false
  op = instruction.op
  has_result = op is not :func | :block | :print | :jump | :branch | :ret
  match kind {
    :drop_function => op is :func
    :keep_major_edge | :keep_minor_edge => op is :branch
    :return_early => op is :jump | :branch
    :return_truth => op is :branch and run is not none and returns_bool(source, at)
    :zero_result => has_result or op is :print
    :one_result => has_result
    :add_difference => has_result
      and run is some(seen)
      and seen.gave_number(program, at)
      and lineage.earlier_values(source, :first_input).get(at) is some(some(_))
    :add_along_chain => has_result
      and run is some(seen)
      and seen.gave_number(program, at)
      and lineage.earlier_values(source, :heaviest_input).get(at) is some(some(_))
    :forward_chain => has_result and lineage.earlier_substitutes(source).get(at) is some(some(_))
    :drop_outer_call => has_result
      and run is some(seen)
      and splice.outer_answers(source, seen).get(at) is some(some(_))
    :drop_uncalled => op is :func and is_uncalled(run, at)
    :keep_last_edge => op is :branch and last_side(run, at) is not none
    :call_directly => op is :func and repeated_call(run, :last, at) is not none
    :call_at_corner =>
      op is :equal | :less | :multiply and repeated_call(run, :corner, at) is not none
    :merge_function => run is not none and splice.mergeable_calls(source).get(at) is some(true)
    :last_value => has_result and run is some(seen) and seen.last_values.get(at) is some(some(_))
    :known_result => constants.known_values(source).get(at) is some(some(_))
    :merge_block => op is :jump
      and program.operands_at(at) is [:target(goal), ..]
      and has_one_way_in(program, goal)
    :bypass_block => op is :block
      and program.code.get(at + 1)?.op == :jump
      and program.operands_at(at + 1) is [:target(goal), ..]
      and goal != at
      and (program.operands_at(at + 1).size == 1 or has_one_way_in(program, at))
    :forward_first => has_result and can_forward(program, at, 0)
    :forward_second => has_result and can_forward(program, at, 1)
    :forward_third => has_result and can_forward(program, at, 2)
    :tied_operand | :zero_operand | :one_operand | :halve_operand => false
  }
}

pub spec fn are_sites(source: Verified, run: History?, kind: Kind, chosen: [Site]) -> Bool {
  chosen.size > 0 and every site in chosen { is_site(source, run, kind, site) }
}

// The first site is an instruction that a patch could drop, as it can't a terminator.
spec fn has_one_to_drop(program: Program, chosen: [Site]) -> Bool {
  chosen.first() is some(at)
    and program.code.get(at) is some(first)
    and first.op.role is not :terminator
}

pub proof fn some_are_sites(
  source: Verified,
  run: History?,
  kind: Kind,
  all: [Site],
  start: Int,
  end: Int,
) {
  require 0 <= start < end <= all.size and every site in all { is_site(source, run, kind, site) }
  claim are_sites(source, run, kind, all[start..end])
}

// The instruction has this input, of its result's type. A call's inputs come after its target.
spec fn can_forward(program: Program, at: Int, input: Int) -> Bool {
  program.code.get(at) is some(instruction)
    and program.operands_at(at).get(input + Int(instruction.op is :call)) is some(operand)
    and well_formed.has_type(program.code, operand, instruction.yields)
}

pub fn sites(source: Verified, run: History?, kind: Kind) -> List<Site> {
  // No site is left out.
  claim every site: Site { result.has(site) == is_site(source, run, kind, site) } by { cases kind }

  if run is none and kind.errors is :wrong_code { return [] }
  program = source.program
  code = program.code
  match kind.method {
    :drop_function(:any) => sites_where(code.size, at => code[at].op is :func)
    :drop_function(:uncalled) =>
      sites_where(code.size, at => code[at].op is :func and is_uncalled(run, at))
    :cut_edge(exit) => sites_where(code.size, at => can_cut_edge(source, run, exit, at))
    :substitute(substitute) =>
      sites_where(code.size, at => substitute_at(program, run, substitute, at) is not none)
    :look_up(analysis) => {
      substitutes = analyze(source, run, analysis)
      sites_where(code.size, at => code[at].has_value() and substitutes[at] is not none)
    }
    :skip_step(link) => {
      seen = run else return []
      earlier = lineage.earlier_values(source, link)
      sites_where(
        code.size,
        at => code[at].has_value() and seen.gave_number(program, at) and earlier[at] is not none,
      )
    }
    :repeat_call(repeat) => sites_where(code.size, at => can_repeat_call(program, run, repeat, at))
    :merge_function => {
      is_mergeable = splice.mergeable_calls(source)
      sites_where(code.size, at => is_mergeable[at])
    }
    :merge_block => sites_where(code.size, at => can_merge_block(source, at))
    :bypass_block => sites_where(code.size, at => can_bypass(source, at))
    :simplify_operand(constant) => sites_where(
      program.operands.size,
      index => simpler_operand(program, run, constant, index) is not none,
    )
  }
}

fn sites_where(count: Size, is_available: fn(Int) -> Bool) -> List<Site> {
  claim every site: Site { result.has(site) == (site < count and is_available(site)) }

  var found = List<Site>()
  for at in 0..count {
    invariant every site: Site { found.has(site) == (site < at and is_available(site)) }

    if is_available(at) { found.push(u32(at)) }
  }

  found
}

// Makes the cut at each of the chosen sites, which come from `sites`.
pub fn apply(source: Verified, run: History?, kind: Kind, chosen: [Site]) -> Program {
  proved require are_sites(source, run, kind, chosen)
  claim size.is_smaller(result, source.program)

  match kind.method {
    :drop_function(_) => drop_functions(source, chosen)
    :cut_edge(exit) => cut_edges(source, run, exit, chosen)
    :substitute(substitute) =>
      replace_results(source, chosen, at => substitute_at(source.program, run, substitute, at))
    :look_up(analysis) => {
      substitutes = analyze(source, run, analysis)
      replace_results(source, chosen, at => substitutes[at])
    }
    :skip_step(link) => {
      seen = run else panic("a site needs a run")
      offset.skip_steps(source, seen, lineage.earlier_values(source, link), chosen)
    }
    :repeat_call(repeat) => call_deepest(source, run, repeat, chosen)
    :merge_function => splice.merge_calls(source, chosen)
    :merge_block => merge_blocks(source, chosen)
    :bypass_block => bypass_blocks(source, chosen)
    :simplify_operand(constant) => simplify_operands(source.program, run, constant, chosen)
  }
}

// ## Functions and calls

// The first function runs without a call.
fn is_uncalled(run: History?, function: Int) -> Bool {
  run is some(seen) and function != 0 and not seen.last_calls.has(function)
}

fn drop_functions(source: Verified, headers: [Site]) -> Program {
  claim if has_one_to_drop(source.program, headers) { size.is_smaller(result, source.program) }

  program = source.program
  var patch = Patch.new(source), is_dropped = List.filled(program.code.size, false)
  for done, header in headers {
    invariant identical(patch.source, source) and (done == 0 or patch.changes_at(headers[0]))

    is_dropped[header] = true
    patch.remove(header)
  }

  for at, instruction in program.code {
    if instruction.op is :call and is_dropped[program.goal_of(at)] {
      patch.replace(at, bytecode.zero(instruction.yields))
    }
  }

  patch.apply()
}

fn can_repeat_call(program: Program, run: History?, repeat: Repeat, at: Int) -> Bool {
  has_calls = match repeat {
    :last => program.code[at].op is :func
    :corner => program.code[at].op is :equal | :less | :multiply
  }

  has_calls and repeated_call(run, repeat, at) is not none
}

// Returns the call that would be made directly. A function's last call never counts as a corner's.
fn repeated_call(run: History?, repeat: Repeat, at: Int) -> Frozen<Call>? {
  seen = try run
  call = match repeat {
    :last => try seen.last_calls.get(at)
    :corner => {
      corner = try seen.corner_calls.get(at)
      if seen.last_calls.get(corner.function)?.number == corner.number { return none }
      corner
    }
  }

  if splice.has_shortcut(call) { call } else { none }
}

// Of the chosen sites, only the one whose call was deepest is cut.
fn call_deepest(source: Verified, run: History?, repeat: Repeat, chosen: [Site]) -> Program {
  calls = chosen.filter_map(at => repeated_call(run, repeat, at))
  deepest = calls.max_by(call => call.depth) else panic("a site has a call")
  splice.take_shortcut(source, deepest)
}

// ## Edges

fn can_cut_edge(source: Verified, run: History?, exit: Exit, at: Int) -> Bool {
  op = source.program.code[at].op
  match exit {
    :keep_major | :keep_minor => op is :branch
    :keep_last => op is :branch and last_side(run, at) is not none
    :return_zero => op is :jump | :branch
    :return_condition => op is :branch and returns_bool(source, at)
  }
}

fn cut_edges(source: Verified, run: History?, exit: Exit, chosen: [Site]) -> Program {
  proved require every at in chosen {
    source.program.code.get(at) is some(instruction)
      and (instruction.op is :branch or (instruction.op is :jump and exit is :return_zero))
  }

  claim if chosen.size > 0 { size.is_smaller(result, source.program) }

  var patch = Patch.new(source)
  for done, at in chosen {
    invariant identical(patch.source, source) and patch.only_cuts_edges()
    invariant done == 0 or patch.changes_at(chosen[0])

    match exit {
      :keep_major => patch.take_edge(at, major_side(source, at))
      :keep_minor => patch.take_edge(at, not major_side(source, at))
      :keep_last => patch.take_edge(at, last_side(run, at) else panic("a site took a side"))
      :return_zero => patch.return_early(at)
      :return_condition => patch.return_condition(at)
    }
  }

  patch.apply()
}

fn last_side(run: History?, branch: Int) -> Bool? { (try run).last_sides[branch] }

fn returns_bool(source: Verified, at: Int) -> Bool {
  source.program.code[source.block_at(at).function].yields is :bool
}

// Returns the condition whose edge leads to more of the blocks that the branch dominates. The way
// to any one block takes few minor edges, so long runs of branches can be collapsed at once, where
// always keeping the true side would cut that block off.
fn major_side(source: Verified, branch: Int) -> Bool {
  edge_weight(source, branch, true) >= edge_weight(source, branch, false)
}

fn edge_weight(source: Verified, branch: Int, condition: Bool) -> Int {
  header = bytecode.target_of(source.program.edge(branch, condition))
  if source.precedes(branch, header) {
    source.dominators.weight(source.block_id(header))
  } else {
    0
  }
}

// ## Blocks

fn can_merge_block(source: Verified, jump: Int) -> Bool {
  program = source.program
  program.code[jump].op is :jump and source.block_at(program.goal_of(jump)).incoming == 1
}

fn merge_blocks(source: Verified, jumps: [Site]) -> Program {
  proved require every jump in jumps { is_site(source, none, :merge_block, jump) }
  claim if jumps.size > 0 { size.is_smaller(result, source.program) }

  var patch = Patch.new(source)
  for done, jump in jumps {
    invariant identical(patch.source, source) and (done == 0 or patch.drops_an_instruction())

    patch.merge(jump)
  }

  patch.apply()
}

// A jump's arguments would be copied to each edge into its block, so it may only have any if
// there's just one.
fn can_bypass(source: Verified, header: Int) -> Bool {
  program = source.program
  program.code[header].op is :block
    and program.code[header + 1].op is :jump
    and program.goal_of(header + 1) != header
    and (program.operands_of(header + 1).size == 1 or source.block_at(header).incoming == 1)
}

// Of two chosen blocks where one jumps to the other, only the first to be chosen is bypassed.
fn bypass_blocks(source: Verified, headers: [Site]) -> Program {
  claim if has_one_to_drop(source.program, headers) { size.is_smaller(result, source.program) }

  var patch = Patch.new(source), bypassed = Set<Int>(), goals = Set<Int>()
  for done, header in headers {
    invariant if done == 0 {
      bypassed.is_empty() and goals.is_empty()
    } else {
      patch.changes_at(headers[0])
    }

    goal = source.program.goal_of(header + 1)
    if goals.has(header) or bypassed.has(goal) { continue }
    bypassed.add(header)
    goals.add(goal)
    patch.bypass(header)
  }

  patch.apply()
}

// ## Results

// Returns what would be used for an instruction's result, if there's such a thing of the right
// type.
fn substitute_at(program: Program, run: History?, substitute: Substitute, at: Int) -> Operand? {
  instruction = program.code[at]

  // A print has no result to use anything for, and so it's just dropped.
  if not instruction.has_value() and not (instruction.op is :print and substitute is :zero) {
    return none
  }

  match substitute {
    :zero => bytecode.zero(instruction.yields)
    :one => one(instruction.yields)
    :last_value => (try run).last_values[at]
    :input(index) => {
      input = try program.operands_of(at).get(Int(index) + Int(instruction.op is :call))
      if program.type_of(input) == instruction.yields { input } else { none }
    }
  }
}

// Returns what would be used for each instruction's result.
fn analyze(source: Verified, run: History?, analysis: Analysis) -> List<Operand?> {
  match analysis {
    :known_value => constants.known_values(source)
    :earlier_value => lineage.earlier_substitutes(source)
    :outer_answer => splice.outer_answers(source, run else panic("this is only for wrong code"))
  }
}

fn replace_results(source: Verified, chosen: [Site], substitute: fn(Int) -> Operand?) -> Program {
  claim if has_one_to_drop(source.program, chosen) { size.is_smaller(result, source.program) }

  var patch = Patch.new(source)
  for at in chosen {
    patch.replace(at, substitute(at) else panic("a site has a substitute"))
  }

  patch.apply()
}

fn one(wanted: Type) -> Operand {
  if wanted is :bool { :bool(true) } else { :int(1) }
}

// ## Operands

// Returns the constant that would be used for an operand, if that's a step forward.
fn simpler_operand(program: Program, run: History?, constant: Constant, index: Int) -> Operand? {
  operand = program.operands[index]
  simpler: Operand = match (constant, operand) {
    (_, :target(_)) => return none
    (:zero, _) => bytecode.zero(program.type_of(operand))
    (:one, _) => one(program.type_of(operand))
    (:half, :int(number)) => :int(number / 2)
    (:tie, :value(_)) => :int(try (try run).last_ties.get(index))
    (:half | :tie, _) => return none
  }

  is_simpler = operand is :value(_) or size.length_of(simpler) < size.length_of(operand)
  if is_simpler { simpler } else { none }
}

fn simplify_operands(
  program: Program,
  run: History?,
  constant: Constant,
  indexes: [Site],
) -> Program {
  claim if indexes.size > 0 { size.is_smaller(result, program) }

  var out = program
  for done, index in indexes {
    // No operand has got longer, and the first one chosen has changed.
    invariant out.code == program.code and size.is_nowhere_longer(out.operands, program.operands)
    invariant done == 0
      or (indexes[0] < out.operands.size
        and out.operands[indexes[0]] != program.operands[indexes[0]])

    out.set_operand(
      index,
      simpler_operand(program, run, constant, index) else panic("a site can be simpler"),
    )
  }

  proof size.simpler_operands_add_up(out.operands, program.operands, out.operands.size)
  out
}
