type Small = Int where 0 <= it <= 6
type Position = Int where 0 <= it < 40

fn needs_of(drawn: (Small, Small, Small?)) -> Needs {
  Needs {
    least: Cost { memory_mib: drawn.0, cpu_ns: drawn.1 },
    latest_end: drawn.2.map(ns => Elapsed { cpu_ns: ns, cores: 1 }),
  }
}

test "a sieve finds the same guests as a walk through them" (
  drawn: [(Small, Small, Small?); 40],
  count: Position,
  struck: List<Position>,
  memory_mib: Small,
  cpu_ns: Small,
  end_ns: Small,
) {
  var sieve = Sieve.of(List.filled_by(count, at => Guest {
    at,
    worker: 0,
    cpu_ns: 0,
    needs: needs_of(drawn[at]),
  }))

  for position in struck {
    if position < count { sieve.strike_out(position) }
  }

  opening = Opening { memory_mib, cpu_ns, end: Elapsed { cpu_ns: end_ns, cores: 2 } }
  met = List<Size>.filled_by(count, at => at).filter(at => {
    (mib, ns, latest) = drawn[at]
    can_wait = latest.map(limit => end_ns + ns <= 2 * limit) else true
    mib <= memory_mib and ns <= cpu_ns and can_wait and not struck.has(at)
  })

  for to in 0..=count {
    for from in 0..=to {
      expect sieve.find(from, to, opening) == met.first_where(at => from <= at < to)
    }
  }
}
