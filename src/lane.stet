// One worker's batches in the order that they run. It says how much they can be delayed, in time
// that's logarithmic in their number. Times here are the worker's CPU time, so they're all whole.
import ./estimate { Nanoseconds }

// Some batches that run back to back. `latest_start` is 0 if any start would leave one late.
pub data Span { work: Nanoseconds = 0, latest_start: Nanoseconds = i128.max_value() }

fn Span.then(self, next: Span) -> Span {
  Span {
    work: estimate.add_time(@work, next.work),
    latest_start: min(@latest_start, max(next.latest_start - @work, 0)),
  }
}

// This is a segment tree. The second half of `spans` has the batches, and then empty spans. In the
// first half, the span at n covers those at 2n and 2n + 1.
pub type Lane { pub readonly size: Size = 0, spans: List<Span> = [] }
  claim @spans.size % 2 == 0 and @size <= @spans.size / 2

pub fn Lane.new() -> Lane { Lane {} }

// Replaces the batch at `position`, or adds one there.
pub fn Lane.set(edit self, position: Size, span: Span) {
  if position >= @spans.size / 2 { @spans = with_room(@spans[@spans.size / 2..], position) }

  var at = @spans.size / 2 + position
  @spans[at] = span
  while at > 1 {
    at /= 2
    @spans[at] = @spans[2 * at].then(@spans[2 * at + 1])
  }

  @size = max(@size, position + 1)
}

// Returns a tree of these batches, with twice the room that `position` needs.
fn with_room(batches: [Span], position: Size) -> List<Span> {
  require batches.size <= position

  half = 2 * (position + 1)
  var spans = List.filled(2 * half, Span {})
  for at, batch in batches { spans[half + at] = batch }
  for at in reverse 1..half { spans[at] = spans[2 * at].then(spans[2 * at + 1]) }
  spans
}

// The work of all the batches.
pub fn Lane.work(self) -> Nanoseconds {
  if @spans.is_empty() { 0 } else { @spans[1].work }
}

// The work of the batches before `position`.
pub fn Lane.work_before(self, position: Size) -> Nanoseconds { @between(0, position).work }

// The work that can go before the batches in `from..to` without making one late or a late one
// later.
pub fn Lane.slack(self, from: Size, to: Int) -> Nanoseconds {
  max(@between(from, to).latest_start - @work_before(from), 0)
}

// The batches in `from..to`, taken together.
pub fn Lane.between(self, from: Size, to: Int) -> Span {
  var low = @spans.size / 2 + from, high = @spans.size / 2 + min(to, @size)
  var first = Span {}, last = Span {}
  while low < high {
    if low % 2 == 1 { first = first.then(@spans[low]) }
    if high % 2 == 1 { last = @spans[high - 1].then(last) }
    low = (low + 1) / 2
    high /= 2
  }

  first.then(last)
}
