// Decoding takes 9.95 s, denoising 99.5 s, H.264 199.07 s and AV1 995.3 s.
import ./drafts { Draft }
import ./fixtures { fleet_of, jobs_of }

// Returns each worker's batches in the order that they run, as in "0 1 | 2".
fn filled(option_strings: [Text], fleet: [(Int, Int)], loser: Loser = :next) -> List<Text> {
  workers = fleet_of(fleet)
  first = Draft.by_method(jobs_of(option_strings), workers, :timed)
  slots = fill(first.by_urgency(), workers, loser) else panic("each job fits")
  List.filled_by(workers.size, worker => {
    own = slots.filter(slot => slot.worker == worker and not slot.is_empty())
    own.map(slot => slot.bundle.jobs.map((job, _) => "{job}").join(" ")).join(" | ")
  })
}

fn encodings(count: Int, others: Str) -> List<Text> {
  List.filled_by(count, at => "source=a,h264={at + 1}M,{others}")
}

test "a batch is filled as far as its due time and its worker's memory allow" {
  expect filled(encodings(4, "due=608s"), [(8000, 1), (8000, 1)]) == ["0 1 2", "3"]
  expect filled(encodings(4, "due=607s"), [(8000, 1), (8000, 1)]) == ["0 1", "2 3"]
  expect filled(encodings(4, "due=1h"), [(8000, 1), (452, 1)]) == ["2 3", "0 1"]
}

test "the jobs that share the most are cut together" {
  requests: List<Text> = [
    "source=a,denoise=1,h264=1M,due=10m",
    "source=a,denoise=2,h264=1M,due=10m",
    "source=a,denoise=1,h264=2M,due=10m",
    "source=a,denoise=2,h264=2M,due=10m",
  ]
  expect filled(requests, [(8000, 1), (8000, 1)]) == ["0 2", "1 3"]
}

test "a job that's late anyway runs as soon as it makes no other late" {
  requests: List<Text> = [
    "source=a,av1=1M,due=1s", "source=b,h264=1M,due=5m", "source=b,av1=1M,due=1h", "source=b",
  ]
  expect filled(requests, [(8000, 1)]) == ["1 | 0 | 2 | 3"]
}

test "jobs that are late anyway share, but are spread over the workers that can hold them" {
  expect filled(encodings(4, "due=1s"), [(8000, 1), (8000, 1)]) == ["0 1", "2 3"]
  expect filled(encodings(4, "due=1s"), [(8000, 1), (100, 64)]) == ["0 1 2 3", ""]
}

test "a long job gives way only on a worker that can hold the shorter one" {
  requests: List<Text> = [
    "source=a,denoise=1,denoise=2,denoise=3,denoise=4,due=410s",
    "source=b,h264=1M,fps=24,due=411s",
    "source=b,h264=2M,due=412s",
  ]
  expect filled(requests, [(250, 1), (300, 1)], :longest) == ["0", "2 | 1"]
}

test "equal long jobs give way together, since one alone would free nothing" {
  requests = List<Text>.filled(2, "source=a,av1=1M,due=1010s")
    + List.filled_by(4, at => "source=b,h264={at + 1}M,due=1011s")
  expect filled(requests, [(8000, 1)]) == ["0 1 | 2 3 4 5"]
  expect filled(requests, [(8000, 1)], :longest) == ["2 3 4 5 | 0 1"]
}

test "a job that gives way leaves its batch to the others" {
  requests: List<Text> = [
    "source=a,av1=1M,due=1210s", "source=a,h264=1M,due=1211s", "source=b,h264=1M,due=1212s",
  ]
  expect filled(requests, [(8000, 1)], :longest) == ["1 | 2 | 0"]
}
