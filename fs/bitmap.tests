import ../block/sectors { blank }

// The bits for these sectors lie on both sides of a boundary between two sectors of the bitmap.
type Number = Int where 4000 <= it <= 4200

test "words of bits agree with a list of states" (steps: List<(Number, Number, State)>) {
  disk = List.filled(3, blank)
  var view = View { layout: Layout { sector_count: 4200 }, disk }
  var model = List.filled(4200, State.free)
  for (a, b, state) in steps {
    run = Run { start: min(a, b), end: max(a, b) }
    offset = model[run.start..run.end].find(state) else run.count()
    expect find(view, run, state) == run.start + offset

    mark(edit view, run, state)
    model[run.start..run.end].fill(state)
    for number in 3900..4200 { expect is_used(view, number) == (model[number] is :used) }
  }
}

test "allocation starts where it's asked to, and comes round to the rest" {
  disk = List.filled(2, blank)
  var view = View { layout: Layout { sector_count: 10 }, disk }
  mark(edit view, Run { start: 4, end: 6 }, :used)
  expect allocate(edit view, 4, near: 8)
    == [Run { start: 8, end: 10 }, Run.of_one(3), Run.of_one(6)]
  expect check_allocated(view, Run { start: 3, end: 7 }) succeeds
  expect check_allocated(view, Run { start: 3, end: 8 }) fails :damaged(_)
  expect allocate(edit view, 2) fails :volume_full
}
