// The kinds of cut. A row of the table is all that the code knows of a kind, so to add one, add a
// row. If it needs a new method, the compiler lists the matches in cuts.stet that lack it. It also
// asks for the kind in `cuts.is_site`, which says separately, for the proofs, where it's available.
import ./lineage { Link }

// The search tries them in this order, so those that tend to remove the most come first.
pub table Kind    | method: Method               | errors: Errors | start: Start | effect: Str {
  drop_function   | :drop_function(:any)         | :any           | :whole       | "drop a function, and use 0 or false for its calls"
  drop_uncalled   | :drop_function(:uncalled)    | :wrong_code    | :whole       | "drop a function that was never called"
  tied_operand    | :simplify_operand(:tie)      | :wrong_code    | :whole       | "use the number that a comparison's input had at its last tie"
  drop_outer_call | :look_up(:outer_answer)      | :wrong_code    | :halves      | "use the last answer of one of several outermost calls"
  call_directly   | :repeat_call(:last)          | :wrong_code    | :whole       | "repeat a function's last call without those that led to it"
  call_at_corner  | :repeat_call(:corner)        | :wrong_code    | :whole       | "do so with an earlier call, where an instruction tied or wrapped"
  keep_last_edge  | :cut_edge(:keep_last)        | :wrong_code    | :whole       | "collapse a branch to the side that it last took"
  merge_function  | :merge_function              | :wrong_code    | :whole       | "merge a function that has one ret into its only call"
  last_value      | :substitute(:last_value)     | :wrong_code    | :whole       | "use the value that a result or a parameter last had"
  add_difference  | :skip_step(:first_input)     | :wrong_code    | :whole       | "drop a step of arithmetic, and add the difference that it made"
  forward_chain   | :look_up(:earlier_value)     | :any           | :halves      | "use the value before it in its chain for a result"
  add_along_chain | :skip_step(:heaviest_input)  | :wrong_code    | :halves      | "drop a step, and add its difference to the value before it"
  keep_major_edge | :cut_edge(:keep_major)       | :any           | :whole       | "collapse a branch to the side that leads to more blocks"
  return_early    | :cut_edge(:return_zero)      | :any           | :whole       | "return 0 or false in place of a jump or a branch"
  zero_result     | :substitute(:zero)           | :any           | :whole       | "drop a print, or use 0 or false for a result or a parameter"
  known_result    | :look_up(:known_value)       | :any           | :whole       | "use the constant or the value that a result works out to"
  return_truth    | :cut_edge(:return_condition) | :wrong_code    | :whole       | "return a branch's condition in place of the branch"
  keep_minor_edge | :cut_edge(:keep_minor)       | :any           | :whole       | "collapse a branch to its other side"
  merge_block     | :merge_block                 | :any           | :whole       | "merge a block into the only jump that leads to it"
  bypass_block    | :bypass_block                | :any           | :whole       | "drop a block that only jumps to another"
  forward_first   | :substitute(:input(0))       | :any           | :whole       | "use an instruction's first input for its result"
  forward_second  | :substitute(:input(1))       | :any           | :whole       | "use its second input"
  forward_third   | :substitute(:input(2))       | :any           | :whole       | "use its third input"
  one_result      | :substitute(:one)            | :any           | :whole       | "use 1 or true for a result or a parameter"
  zero_operand    | :simplify_operand(:zero)     | :any           | :late        | "use 0 or false for an operand"
  one_operand     | :simplify_operand(:one)      | :any           | :late        | "use 1 or true for an operand"
  halve_operand   | :simplify_operand(:half)     | :any           | :late        | "halve a number"
}

// What `whittle cuts` says of it.
pub fn Kind.summary(self) -> Text {
  match @errors {
    :any => "{@effect}"
    :wrong_code => "for wrong code, {@effect}"
  }
}

// The errors that a kind is tried for. Only wrong code comes with the history of a run.
pub type Errors = any | wrong_code

// How the search first tries a kind.
pub type Start =
  // At all its sites at once.
  | whole
  // In halves. It seldom works at every site, and trying that is slow while the program is huge.
  | halves
  // After the others' batches, when tests are cheap, since it removes no instruction. That's true
  // of `tied_operand` too, but the program may not get small without it.
  | late

// How a kind is made.
pub type Method =
  | drop_function(Functions)
  | cut_edge(Exit)
  | substitute(Substitute)  // for a result, by what's known at that instruction
  | look_up(Analysis)       // a substitute for a result, which takes the whole program to find
  | skip_step(Link)
  | repeat_call(Repeat)
  | merge_function
  | merge_block
  | bypass_block
  | simplify_operand(Constant)

pub type Functions = any | uncalled

// What a branch or a jump is left to do.
pub type Exit = keep_major | keep_minor | keep_last | return_zero | return_condition

// An instruction's inputs are counted from 0.
pub type Substitute = zero | one | last_value | input(u8)

pub type Analysis = known_value | earlier_value | outer_answer

// A function's last call, or the last one in which an instruction met a corner case.
pub type Repeat = last | corner

pub type Constant = zero | one | half | tie
