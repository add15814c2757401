type Number = Int where 0 <= it < 24

// No sector is in two of the runs, which are in no order.
fn runs_of(numbers: [Number]) -> List<Run> {
  var runs = List<Run>()
  for number in Set.of(numbers) { add_run(edit runs, Run.of_one(number)) }
  runs
}

test "runs_outside leaves just the sectors that the others lack" (
  shared: List<Number>,
  mine: List<Number>,
  theirs: List<Number>,
) {
  others = runs_of(shared + theirs)
  outside = runs_outside(runs_of(shared + mine), others)
  expect outside.flat_map(run => List.filled_by(run.count(), i => run.start + i))
    == Set.of(mine).keys().filter(n => not (shared + theirs).has(n)).map(n => Int(n))
}
