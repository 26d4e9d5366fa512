// Finds the next of many batches that a host may have room for, without looking at each of them.
import ./elapsed { Elapsed }
import ./estimate { Cost, Nanoseconds, add_time }
import ./schedule { Opening }

// What a batch would add to a host at least, and how long it can wait at most.
pub data Needs { least: Cost, latest_end: Elapsed? }

// No host meets these.
const unmeetable = Needs {
  least: Cost { memory_mib: Int.max_value(), cpu_ns: i128.max_value() },
  latest_end: Elapsed { cpu_ns: 0, cores: 1 },
}

// Returns needs that are met whenever either of these is.
fn Needs.or_else(self, other: Needs) -> Needs {
  Needs {
    least: Cost {
      memory_mib: min(@least.memory_mib, other.least.memory_mib),
      cpu_ns: min(@least.cpu_ns, other.least.cpu_ns),
    },
    latest_end: if @latest_end is some(a) and other.latest_end is some(b) {
      if a.is_less_than(b) { b } else { a }
    } else {
      none
    },
  }
}

fn Needs.are_met_by(self, opening: Opening) -> Bool {
  if @least.memory_mib > opening.memory_mib or @least.cpu_ns > opening.cpu_ns { return false }
  latest = @latest_end else return true
  end = Elapsed { ..opening.end, cpu_ns: add_time(opening.end.cpu_ns, @least.cpu_ns) }
  not latest.is_less_than(end)
}

// A batch that may be moved, with its work and its needs when they were reckoned.
pub data Guest { at: Size, worker: Size, cpu_ns: Nanoseconds, needs: Needs }

// This is a Fenwick tree. The block at n has the least needs of `width(n)` guests, from n on.
pub type Sieve { pub readonly guests: List<Guest>, blocks: List<Needs> }
  claim @blocks.size == @guests.size

// Whether each guest is one of this many batches.
pub spec fn Sieve.is_among(self, batch_count: Int) -> Bool {
  every guest in @guests { guest.at < batch_count }
}

// The lowest bit that's set, or 1 for 0.
fn width(at: Size) -> Size {
  claim 1 <= result <= max(at, 1)

  max(at & -at, 1)
}

pub fn Sieve.of(take guests: List<Guest>) -> Sieve {
  claim result.guests == old guests

  var built = Sieve { blocks: List.filled(guests.size, unmeetable), guests }
  for at in reverse 0..built.guests.size { built.update_block(at) }
  built
}

// Returns the position of the first guest in `from..to` whose needs are met.
pub fn Sieve.find(self, from: Size, to: Size, opening: Opening) -> Size? {
  proved require to <= @guests.size
  claim if result is some(found) { from <= found < to }

  var at: Int = from
  while at < to {
    if not @blocks[at].are_met_by(opening) {
      at += width(at)
    } else if @guests[at].needs.are_met_by(opening) {
      return at
    } else {
      at += 1
    }
  }

  none
}

// The guest keeps its position, but is never found again.
pub fn Sieve.strike_out(edit self, position: Size) {
  proved require position < @guests.size
  claim @guests.size == old @guests.size
    and every at, guest in @guests { guest.at == (old @guests)[at].at }

  @guests[position].needs = unmeetable
  var at: Int = position
  while at >= 0 {
    @update_block(at)
    at -= width(at)
  }
}

fn Sieve.update_block(edit self, at: Size) {
  proved require at < @guests.size

  var needs = @guests[at].needs, inner = at + 1
  while inner < min(at + width(at), @guests.size) {
    needs = needs.or_else(@blocks[inner])
    inner += width(inner)
  }

  @blocks[at] = needs
}
