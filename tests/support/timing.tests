// Whether these outcomes pass, and how many of them are tried.
fn tried(outcomes: [Outcome]) -> (Bool, Int) {
  var count = 0
  passes = passes_in_three_tries(() => {
    count += 1
    outcomes[count - 1]
  })

  (passes, count)
}

test "only slowness is tried again, and no more than three times in all" {
  expect tried([:slow, :slow, :prompt]) == (true, 3)
  expect tried([:slow, :slow, :slow, :prompt]) == (false, 3)
  expect tried([:wrong, :prompt]) == (false, 1)
}

expect against_limit(5, 5) == :prompt and against_limit(6, 5) == :slow
