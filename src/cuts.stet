// The ways to make a program smaller. A kind of cut has a list of sites, and can be made at any of
// them, or at many at once. Whichever are chosen, the program stays well formed.
//
// The cuts for wrong code are only available with the history of the program's run.
import ./bytecode { Operand, Position, Program, Type }
import ./constants
import ./history { Call, History }
import ./lineage
import ./offset
import ./patch { Patch }
import ./size
import ./splice
import ./verifier { Verified }
import ./well_formed { has_one_way_in }

// Those that tend to remove the most come first. A site is the position of an instruction, or for
// a kind that ends in `_operand`, the index of an operand.
pub table Kind    | summary: Str {
  drop_function   | "drop a function, and use 0 or false for its calls"
  drop_uncalled   | "for wrong code, drop a function that was never called"
  tied_operand    | "for wrong code, use the number that a comparison's input had at its last tie"
  drop_outer_call | "for wrong code, use the last answer of one of several outermost calls"
  call_directly   | "for wrong code, repeat a function's last call without those that led to it"
  call_at_corner  | "for wrong code, do so with an earlier call, where an instruction tied or wrapped"
  keep_last_edge  | "for wrong code, collapse a branch to the side that it last took"
  merge_function  | "for wrong code, merge a function that has one ret into its only call"
  last_value      | "for wrong code, use the value that a result or a parameter last had"
  add_difference  | "for wrong code, drop a step of arithmetic, and add the difference that it made"
  forward_chain   | "use the value before it in its chain for a result"
  add_along_chain | "for wrong code, drop a step, and add its difference to the value before it"
  keep_major_edge | "collapse a branch to the side that leads to more blocks"
  return_early    | "return 0 or false in place of a jump or a branch"
  zero_result     | "drop a print, or use 0 or false for a result or a parameter"
  known_result    | "use the constant or the value that a result works out to"
  return_truth    | "for wrong code, return a branch's condition in place of the branch"
  keep_minor_edge | "collapse a branch to its other side"
  merge_block     | "merge a block into the only jump that leads to it"
  bypass_block    | "drop a block that only jumps to another"
  forward_first   | "use an instruction's first input for its result"
  forward_second  | "use its second input"
  forward_third   | "use its third input"
  one_result      | "use 1 or true for a result or a parameter"
  zero_operand    | "use 0 or false for an operand"
  one_operand     | "use 1 or true for an operand"
  halve_operand   | "halve a number"
}

pub type Site = u32

// Where each kind of cut is available.
pub spec fn is_site(source: Verified, run: History?, kind: Kind, at: Int) -> Bool {
  opaque

  program = source.program
  if kind is :tied_operand | :zero_operand | :one_operand | :halve_operand {
    operand = program.operands.get(at) else return false
    return match (kind, operand) {
      (:zero_operand | :one_operand, :value(_)) => true
      (:tied_operand, :value(_)) => run is some(seen) and seen.last_ties.has(at)
      (:zero_operand, :bool(truth)) => truth
      (:zero_operand | :halve_operand, :int(number)) => number != 0
      (:one_operand, :int(number)) => number != 0 and number != 1
      else => false
    }
  }

  instruction = program.code.get(at) else return false
  op = instruction.op
  has_result = op is not :func | :block | :print | :jump | :branch | :ret
  match kind {
    :drop_function => op is :func
    :keep_major_edge | :keep_minor_edge => op is :branch
    :return_early => op is :jump | :branch
    :return_truth => op is :branch and run is not none and returns_bool(source, at)
    :zero_result => has_result or op is :print
    :one_result => has_result
    :add_difference => has_result
      and run is some(seen)
      and seen.gave_number(program, at)
      and lineage.earlier_values(source, :first_input).get(at) is some(some(_))
    :add_along_chain => has_result
      and run is some(seen)
      and seen.gave_number(program, at)
      and lineage.earlier_values(source, :heaviest_input).get(at) is some(some(_))
    :forward_chain => has_result and lineage.earlier_substitutes(source).get(at) is some(some(_))
    :drop_outer_call => has_result
      and run is some(seen)
      and splice.outer_answers(source, seen).get(at) is some(some(_))
    :drop_uncalled => op is :func and is_uncalled(run, at)
    :keep_last_edge => op is :branch and last_side(run, at) is not none
    :call_directly => op is :func and repeated_call(run, kind, at) is not none
    :call_at_corner => op is :equal | :less | :multiply and repeated_call(run, kind, at) is not none
    :merge_function => run is not none and splice.mergeable_calls(source).get(at) is some(true)
    :last_value => has_result and run is some(seen) and seen.last_values.get(at) is some(some(_))
    :known_result => constants.known_values(source).get(at) is some(some(_))
    :merge_block => op is :jump
      and program.operands_at(at) is [:target(goal), ..]
      and has_one_way_in(program, goal)
    :bypass_block => op is :block
      and program.code.get(at + 1)?.op == :jump
      and program.operands_at(at + 1) is [:target(goal), ..]
      and goal != at
      and (program.operands_at(at + 1).size == 1 or has_one_way_in(program, at))
    :forward_first => has_result and can_forward(program, at, 0)
    :forward_second => has_result and can_forward(program, at, 1)
    :forward_third => has_result and can_forward(program, at, 2)
    :tied_operand | :zero_operand | :one_operand | :halve_operand => false
  }
}

pub spec fn are_sites(source: Verified, run: History?, kind: Kind, chosen: [Site]) -> Bool {
  chosen.size > 0 and every site in chosen { is_site(source, run, kind, site) }
}

pub proof fn some_are_sites(
  source: Verified,
  run: History?,
  kind: Kind,
  all: [Site],
  start: Int,
  end: Int,
) {
  require 0 <= start < end <= all.size and every site in all { is_site(source, run, kind, site) }
  claim are_sites(source, run, kind, all[start..end])
}

// The instruction has this input, of its result's type. A call's inputs come after its target.
spec fn can_forward(program: Program, at: Int, input: Int) -> Bool {
  program.code.get(at) is some(instruction)
    and program.operands_at(at).get(input + Int(instruction.op is :call)) is some(operand)
    and well_formed.has_type(program.code, operand, instruction.yields)
}

pub fn sites(source: Verified, run: History?, kind: Kind) -> List<Site> {
  // No site is left out.
  claim every site: Site { result.has(site) == is_site(source, run, kind, site) }

  if run is none and kind.is_for_wrong_code() { return [] }
  program = source.program
  code = program.code
  count = if kind.is_on_operands() { program.operands.size } else { code.size }
  substitutes = substitutes_for(source, run, kind)
  earlier = earlier_values_for(source, kind)
  is_mergeable = if kind is :merge_function { splice.mergeable_calls(source) } else { [] }
  var found = List<Site>()
  for at in 0..count {
    invariant every site: Site {
      found.has(site) == (site < at and is_site(source, run, kind, site))
    }

    is_available = match kind {
      :drop_function => code[at].op is :func
      :keep_major_edge | :keep_minor_edge => code[at].op is :branch
      :return_early => code[at].op is :jump | :branch
      :return_truth => code[at].op is :branch and returns_bool(source, at)
      :zero_result => code[at].has_value() or code[at].op is :print
      :known_result => substitutes[at] is not none
      :forward_chain | :drop_outer_call => code[at].has_value() and substitutes[at] is not none
      :one_result => code[at].has_value()
      :add_difference | :add_along_chain => code[at].has_value()
        and run is some(seen)
        and seen.gave_number(program, at)
        and earlier[at] is not none
      :drop_uncalled => code[at].op is :func and is_uncalled(run, at)
      :keep_last_edge => code[at].op is :branch and last_side(run, at) is not none
      :call_directly => code[at].op is :func and repeated_call(run, kind, at) is not none
      :call_at_corner =>
        code[at].op is :equal | :less | :multiply and repeated_call(run, kind, at) is not none
      :merge_function => is_mergeable[at]
      :last_value => code[at].has_value() and last_value(run, at) is not none
      :merge_block => code[at].op is :jump and source.block_at(program.goal_of(at)).incoming == 1
      :bypass_block => can_bypass(source, at)
      :forward_first | :forward_second | :forward_third => forwarded(program, at, kind) is not none
      :tied_operand | :zero_operand | :one_operand | :halve_operand =>
        simpler_operand(program, run, at, kind) is not none
    }

    prove is_available == is_site(source, run, kind, at) by { cases kind }
    if is_available { found.push(u32(at)) }
  }

  found
}

// Makes the cut at each of the chosen sites, which come from `sites`.
pub fn apply(source: Verified, run: History?, kind: Kind, chosen: [Site]) -> Program {
  proved require are_sites(source, run, kind, chosen)
  claim size.is_smaller(result, source.program)

  program = source.program
  if kind.is_on_operands() { return simplify_operands(program, run, kind, chosen) }
  if kind is :merge_function { return splice.merge_calls(source, chosen) }
  if kind is :call_directly | :call_at_corner { return call_deepest(source, run, kind, chosen) }
  if kind is :add_difference | :add_along_chain {
    seen = run else panic("a site needs a run")
    return offset.skip_steps(source, seen, earlier_values_for(source, kind), chosen)
  }

  var patch = Patch.new(source)
  match kind {
    :drop_function | :drop_uncalled => drop_functions(program, chosen, edit patch)
    :keep_major_edge | :keep_minor_edge | :keep_last_edge | :return_early | :return_truth =>
      cut_edges(source, run, kind, chosen, edit patch)
    :zero_result | :one_result | :known_result | :last_value | :forward_chain | :drop_outer_call
        | :forward_first | :forward_second | :forward_third => {
      replace_results(source, run, kind, chosen, edit patch)
    }
    :merge_block => merge_blocks(source, run, chosen, edit patch)
    :bypass_block => bypass_blocks(program, chosen, edit patch)
    :merge_function | :call_directly | :call_at_corner | :add_difference | :add_along_chain
      | :tied_operand | :zero_operand | :one_operand | :halve_operand =>
        panic("these need no patch")
  }

  prove kind.is_on_edges()
    or kind is :merge_block
    or (program.code[chosen[0]].op.role is not :terminator and patch.changes_at(chosen[0]))
  patch.apply()
}

pub fn Kind.is_on_operands(self) -> Bool {
  self is :tied_operand | :zero_operand | :one_operand | :halve_operand
}

spec fn Kind.is_on_edges(self) -> Bool {
  self is :keep_major_edge | :keep_minor_edge | :keep_last_edge | :return_early | :return_truth
}

pub fn Kind.is_for_wrong_code(self) -> Bool {
  self is :drop_uncalled | :tied_operand | :call_directly | :keep_last_edge | :add_difference
    | :add_along_chain | :merge_function | :last_value | :return_truth | :call_at_corner
    | :drop_outer_call
}

fn last_value(run: History?, at: Int) -> Operand? { (try run).last_values[at] }

// The first function runs without a call.
fn is_uncalled(run: History?, function: Int) -> Bool {
  run is some(seen) and function != 0 and not seen.last_calls.has(function)
}

fn last_side(run: History?, branch: Int) -> Bool? { (try run).last_sides[branch] }

// What each result would be replaced with, for the kinds that take the whole program to say.
fn substitutes_for(source: Verified, run: History?, kind: Kind) -> List<Operand?> {
  match (kind, run) {
    (:known_result, _) => constants.known_values(source)
    (:forward_chain, _) => lineage.earlier_substitutes(source)
    (:drop_outer_call, some(seen)) => splice.outer_answers(source, seen)
    else => []
  }
}

// What each result's difference would be added to, for the kinds that add one.
fn earlier_values_for(source: Verified, kind: Kind) -> List<Position?> {
  match kind {
    :add_difference => lineage.earlier_values(source, :first_input)
    :add_along_chain => lineage.earlier_values(source, :heaviest_input)
    else => []
  }
}

// Returns the call that this kind of cut would make directly. A function's last call is left to
// `call_directly`.
fn repeated_call(run: History?, kind: Kind, at: Int) -> Frozen<Call>? {
  seen = try run
  call = if kind is :call_directly {
    try seen.last_calls.get(at)
  } else {
    earlier = try seen.corner_calls.get(at)
    if seen.last_calls.get(earlier.function)?.number == earlier.number { return none }
    earlier
  }

  if splice.has_shortcut(call) { call } else { none }
}

// Of the chosen sites, only the one whose call was deepest is cut.
fn call_deepest(source: Verified, run: History?, kind: Kind, chosen: [Site]) -> Program {
  calls = chosen.filter_map(at => repeated_call(run, kind, at))
  deepest = calls.max_by(call => call.depth) else panic("a site has a call")
  splice.take_shortcut(source, deepest)
}

fn one(wanted: Type) -> Operand {
  if wanted is :bool { :bool(true) } else { :int(1) }
}

fn returns_bool(source: Verified, at: Int) -> Bool {
  source.program.code[source.block_at(at).function].yields is :bool
}

fn cut_edges(source: Verified, run: History?, kind: Kind, exits: [Site], edit patch: Patch) {
  proved require kind.is_on_edges()
  proved require every at in exits { is_site(source, run, kind, at) }
  proved require identical(patch.source, source) and patch.only_cuts_edges()
  claim identical(patch.source, source) and patch.only_cuts_edges()
  claim every at in exits { patch.changes_at(at) }

  for at in exits {
    match kind {
      :keep_major_edge => patch.take_edge(at, major_side(source, at))
      :keep_minor_edge => patch.take_edge(at, not major_side(source, at))
      :keep_last_edge => patch.take_edge(at, last_side(run, at) else panic("a site took a side"))
      :return_truth => patch.return_condition(at)
      else => patch.return_early(at)
    }
  }
}

fn replace_results(source: Verified, run: History?, kind: Kind, chosen: [Site], edit patch: Patch) {
  claim identical(patch.source, old patch.source) and every at in chosen { patch.changes_at(at) }

  program = source.program
  substitutes = substitutes_for(source, run, kind)
  for at in chosen {
    substitute = match kind {
      :zero_result => bytecode.zero(program.code[at].yields)
      :one_result => one(program.code[at].yields)
      :known_result | :forward_chain | :drop_outer_call =>
        substitutes[at] else panic("a site has a substitute")
      :last_value => last_value(run, at) else panic("a site has had a value")
      else => forwarded(program, at, kind) else panic("a site has such an input")
    }

    patch.replace(at, substitute)
  }
}

fn merge_blocks(source: Verified, run: History?, jumps: [Site], edit patch: Patch) {
  proved require identical(patch.source, source)
    and every jump in jumps { is_site(source, run, :merge_block, jump) }
  claim identical(patch.source, source) and (jumps.size == 0 or patch.drops_an_instruction())

  for jump in jumps { patch.merge(jump) }
}

fn drop_functions(program: Program, headers: [Site], edit patch: Patch) {
  claim identical(patch.source, old patch.source)
    and every header in headers { patch.changes_at(header) }

  var is_dropped = List.filled(program.code.size, false)
  for header in headers {
    is_dropped[header] = true
    patch.remove(header)
  }

  for at, instruction in program.code {
    if instruction.op is :call and is_dropped[program.goal_of(at)] {
      patch.replace(at, bytecode.zero(instruction.yields))
    }
  }
}

// Returns the condition whose edge leads to more of the blocks that the branch dominates. The way
// to any one block takes few minor edges, so long runs of branches can be collapsed at once, where
// always keeping the true side would cut that block off.
fn major_side(source: Verified, branch: Int) -> Bool {
  edge_weight(source, branch, true) >= edge_weight(source, branch, false)
}

fn edge_weight(source: Verified, branch: Int, condition: Bool) -> Int {
  header = bytecode.target_of(source.program.edge(branch, condition))
  if source.precedes(branch, header) {
    source.dominators.weight(source.block_id(header))
  } else {
    0
  }
}

// A jump's arguments would be copied to each edge into its block, so it may only have any if
// there's just one.
fn can_bypass(source: Verified, header: Int) -> Bool {
  program = source.program
  program.code[header].op is :block
    and program.code[header + 1].op is :jump
    and program.goal_of(header + 1) != header
    and (program.operands_of(header + 1).size == 1 or source.block_at(header).incoming == 1)
}

// Of two chosen blocks where one jumps to the other, only the first to be chosen is bypassed.
fn bypass_blocks(program: Program, headers: [Site], edit patch: Patch) {
  claim identical(patch.source, old patch.source)
    and (headers.size == 0 or patch.changes_at(headers[0]))

  var bypassed = Set<Int>(), goals = Set<Int>()
  for done, header in headers {
    invariant if done == 0 {
      bypassed.is_empty() and goals.is_empty()
    } else {
      patch.changes_at(headers[0])
    }

    goal = program.goal_of(header + 1)
    if goals.has(header) or bypassed.has(goal) { continue }
    bypassed.add(header)
    goals.add(goal)
    patch.bypass(header)
  }
}

// Returns the input that this kind of cut would use for an instruction's result, if it has one of
// the right type.
fn forwarded(program: Program, at: Int, kind: Kind) -> Operand? {
  instruction = program.code[at]
  if not instruction.has_value() { return none }
  index = Int(kind) - Int(Kind.forward_first) + Int(instruction.op is :call)
  input = try program.operands_of(at).get(index)
  if program.type_of(input) == instruction.yields { input } else { none }
}

// Returns the constant that this kind of cut would use for an operand, if that's a step forward.
fn simpler_operand(program: Program, run: History?, index: Int, kind: Kind) -> Operand? {
  operand = program.operands[index]
  constant: Operand = match (kind, operand) {
    (_, :target(_)) => return none
    (:tied_operand, :value(_)) => :int(try (try run).last_ties.get(index))
    (:zero_operand, _) => bytecode.zero(program.type_of(operand))
    (:one_operand, _) => one(program.type_of(operand))
    (:halve_operand, :int(number)) => :int(number / 2)
    else => return none
  }

  is_simpler = operand is :value(_) or size.length_of(constant) < size.length_of(operand)
  if is_simpler { constant } else { none }
}

fn simplify_operands(program: Program, run: History?, kind: Kind, indexes: [Site]) -> Program {
  claim if indexes.size > 0 { size.is_smaller(result, program) }

  var out = program
  for done, index in indexes {
    // No operand has got longer, and the first one chosen has changed.
    invariant out.code == program.code and size.is_nowhere_longer(out.operands, program.operands)
    invariant done == 0
      or (indexes[0] < out.operands.size
        and out.operands[indexes[0]] != program.operands[indexes[0]])

    out.set_operand(
      index,
      simpler_operand(program, run, index, kind) else panic("a site can be simpler"),
    )
  }

  proof size.simpler_operands_add_up(out.operands, program.operands, out.operands.size)
  out
}
