// Builds long chains, which a search has to get rid of in few tests. The chains themselves are in
// value_chains.tests and call_chains.tests, and test/chains.sh tries some of them at full size.
import random
import ./passes { Pass }
import ./search

// How the links and the end are listed. Only whole functions can be moved.
pub type Order = forward | backward | shuffled

// Returns the start, `length` links and the end. In a link and in the end, # is its number, which
// counts from 1, and < is the number before.
pub fn chain(
  start: Str,
  length: Int,
  end: Str,
  link: fn(Int) -> Text,
  order: Order = :forward,
) -> Text {
  var parts = List.filled_by(length + 1, index => {
    code = if index < length { link(index) } else { "{end}" }
    code.replace("<", "{index}").replace("#", "{index + 1}")
  })

  var rng = random.new(1)
  match order {
    :forward => {}
    :backward => parts.reverse()
    :shuffled => rng.shuffle(edit parts)
  }

  "{start} / {parts.join(" / ")}"
}

// What counts as tiny, for a test that doesn't know the exact size.
pub const tiny = 20

// Returns the example's count of instructions. It has to end as minimal within the budget.
pub fn shrunk_size(text: Str, pass: Pass, budget: Size = 1000, steps: Size = 100_000) -> Int {
  (finished, ending) = search.reduced(text, pass, budget, steps)
  expect ending == :minimal
  finished.best.program.code.size
}
