type Position = Int where 0 <= it <= 20
type Due = Int where 0 <= it <= 1000
data Batch { work: u8 = 0, due: Due? = none }

fn Batch.span(self) -> Span {
  due = @due else return Span { work: @work }
  Span { work: @work, latest_start: max(due - @work, 0) }
}

test "a lane agrees with a walk through its batches" (changes: List<(Position, Batch)>) {
  var lane = Lane(), batches = List<Batch>()
  for (position, batch) in changes {
    lane.set(position, batch.span())
    batches.grow_to(position + 1, Batch {})
    batches[position] = batch
  }

  expect lane.size == batches.size
  expect lane.work() == batches.sum(batch => Int(batch.work))
  for from in 0..batches.size {
    var end = batches[..from].sum(batch => Int(batch.work)), least: Int? = none
    expect lane.work_before(from) == end
    for at in from..batches.size {
      end += batches[at].work
      if batches[at].due is some(due) { least = min(least else due, max(due - end, 0)) }
      slack = lane.slack(from, at + 1)
      expect if least is some(expected) { slack == expected } else { slack > Int.max_value() }
    }
  }
}
