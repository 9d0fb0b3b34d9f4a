// A slow, plain way to run a program, from README.md. Each call has its own values, and the
// arithmetic is done in Ints.
import ./bytecode { Op, Operand, Program }
import ./machine { Outcome }

pub data Run { printed: List<Int> = [], steps: Int = 0, outcome: Outcome = :has_no_function }

pub fn run(program: Program, limit: Int) -> Run {
  var record = Run {}
  if program.code.is_empty() { return record }
  zeros = List.filled(program.parameter_count(0), 0)
  answer = call(program, 0, zeros, limit, edit record) catch outcome {
    return Run { ..record, outcome }
  }

  value: Operand = if program.code[0].yields is :bool {
    :bool(answer == 1)
  } else {
    :int(i32(answer))
  }

  Run { ..record, outcome: :returns(value) }
}

fn call(program: Program, function: Int, given: [Int], limit: Int, edit record: Run) -> Int
    fails Outcome {
  var values = Map<Int, Int>(), at = function, waiting = copy given
  loop {
    if record.steps == limit { fail Outcome.runs_out_of_steps }
    record.steps += 1
    op = program.code[at].op
    operands = program.operands_of(at)
    numbers = operands.map(operand => match operand {
      :value(source) => values.get(source) else panic("a value is defined before it's used")
      :target(header) => Int(header)
      :int(number) => Int(number)
      :bool(truth) => Int(truth)
    })

    var next = at + 1
    match op {
      :func | :block => {}
      :param => values[at] = waiting.remove(0)
      :print => record.printed.push(numbers[0])
      :call => values[at] = call(program, numbers[0], numbers[1..], limit, edit record)
      :ret => return numbers[0]
      :jump | :branch => {
        var edge = Int(op is :branch)
        if op is :branch and numbers[0] == 0 { edge += 1 + program.parameter_count(numbers[1]) }
        next = numbers[edge]
        waiting = copy numbers[edge + 1..edge + 1 + program.parameter_count(next)]
      }
      else => values[at] = (exact(op, numbers) + (1 << 31)).floor_mod(1 << 32) - (1 << 31)
    }

    at = next
  }
}

fn exact(op: Op, inputs: [Int]) -> Int fails Outcome {
  match (op, inputs) {
    (:move, [only]) => only
    (:invert, [truth]) => 1 - truth
    (:select, [truth, first, second]) => if truth == 1 { first } else { second }
    (:add, [left, right]) => left + right
    (:subtract, [left, right]) => left - right
    (:multiply, [left, right]) => left * right
    (:divide, [_, 0]) => fail Outcome.divides_by_zero
    (:divide, [left, right]) => left / right
    (:bit_and, [left, right]) => left & right
    (:bit_xor, [left, right]) => left ^ right
    (:shift_left, [left, right]) => left * Int(2).pow(right.floor_mod(32))
    (:equal, [left, right]) => Int(left == right)
    (:less, [left, right]) => Int(left < right)
    else => panic("the program is well formed")
  }
}
