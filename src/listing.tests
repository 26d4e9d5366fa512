// Decoding takes 9.95 s and H.264 199.07 s.
import ./drafts { Draft }
import ./fixtures { jobs_of, workers_of }

// Takes each job's batch and options, and returns each batch's jobs. Each has a worker of its own.
fn relisted(placed: [(Size, Text)]) -> List<List<Size>> {
  requests = jobs_of(placed.map(job => job.1))
  var draft = Draft.as_placed(requests, workers_of([1000, 1000]), placed.map(job => job.0), [0, 1])
  list_earliest(edit draft.planned, draft.workload)
  draft.planned.slots.map(slot => slot.bundle.jobs.keys().sorted())
}

test "a job moves to an earlier batch that makes its output, but not to a later one" {
  expect relisted([(0, "source=a,h264=1M"), (0, "source=a,av1=1M"), (1, "source=a,h264=1M,fps=24")])
    == [[1], [0, 2]]
  expect relisted([(0, "source=a,h264=1M"), (1, "source=a,h264=1M,fps=24")]) == [[0], [1]]
}

test "of two batches that end together, the one that goes on from an output lists it" {
  placed: List<(Size, Text)> = [
    (0, "source=a,h264=1M"),
    (0, "source=a,h264=2M"),
    (1, "source=a,h264=1M,h264=3M"),
  ]
  expect relisted(placed) == [[1], [0, 2]]
}
