// At 1080p, decoding takes 64 MiB, denoising 40, a change of rate 22 and H.264 194.
import ./fixtures { fleet_of, jobs_of, workers_of }

fn divided(option_strings: [Text], memories_mib: [Int]) -> Division {
  divide(Tree.of(jobs_of(option_strings)), workers_of(memories_mib))
}

test "a tree is only cut if the largest worker can't hold it" {
  requests: List<Text> = ["source=a,h264=1M", "source=a,h264=2M"]
  expect divided(requests, [300, 452]) == Division { batch_of_job: [0, 0], worker_of_batch: [1] }
  expect divided(requests, [300, 451]).worker_of_batch == [0, 1]
}

test "the jobs that share the most stay together" {
  requests: List<Text> = [
    "source=a,denoise=1,h264=1M",
    "source=a,denoise=2,h264=1M",
    "source=a,denoise=1,h264=2M",
    "source=a,denoise=2,h264=2M",
  ]
  batch = divided(requests, [600]).batch_of_job
  expect batch[0] == batch[2] and batch[1] == batch[3] and batch[0] != batch[1]
}

test "equivalent jobs stay together on a full worker" {
  expect divided(["source=a,h264=1M", "source=a,avc=1000k"], [258]).batch_of_job == [0, 0]
}

test "short batches go to the worker that has less to do" {
  requests: List<Text> = ["source=a,fps=1", "source=b,fps=1", "source=a,hdr"]
  expect divided(requests, [1000, 1000]).worker_of_batch == [0, 1, 1]
}

test "a tie goes to the smallest worker that's big enough" {
  expect divided(["source=a"], [1000, 63, 64]).worker_of_batch == [2]
}

test "a job that no worker can hold is refused" {
  expect divided(["source=a", "source=a,h264=1M"], [257, 100]) fails NoWorkerFits {
    job: "j1",
    memory_mib: 258,
  }

  expect divided(["source=a"], []) fails NoWorkerFits { job: "j0", memory_mib: 64 }
}

fn timed(option_strings: [Text], fleet: [(Int, Int)]) -> Division {
  divide(Tree.of(jobs_of(option_strings)), fleet_of(fleet), :timed)
}

test "timed batches go by their earliest due time, and one with none comes last" {
  requests: List<Text> = [
    "source=a,hdr", "source=a,hdr,due=2h", "source=b,due=1000000h", "source=b,fps=1,due=1h",
  ]
  expect timed(requests, [(1000, 1)]).batch_of_job == [2, 1, 0, 0]
}

test "batches that are due together go longest first, and then by their first job" {
  due = each("", ",due=1h")
  requests: List<Text> = [
    "source=a", "source=b", "source=b,fps=1", "source=a,fps=1", "source=a,hdr",
  ]
  expect timed(requests.map(text => text + due), [(1000, 1)]).batch_of_job == [1, 2, 2, 1, 0]
}

test "a timed batch goes to the worker that would end it soonest, even if that one is busy" {
  requests = List<Text>.filled(4, "source=a,hdr")
  expect timed(requests, [(1000, 2), (1000, 5), (100, 64)]).worker_of_batch == [1, 1, 0, 1]
}

test "workers that would end a batch together are chosen by less memory, and then by line" {
  requests = List<Text>.filled(3, "source=a,hdr")
  expect timed(requests, [(2000, 1), (1000, 1), (1000, 1)]).worker_of_batch == [1, 2, 0]
  expect timed(requests, [(2000, 2), (1000, 1)]).worker_of_batch == [0, 1, 0]
}

test "jobs that are placed alone follow the same rule" {
  requests: List<Text> = ["source=a", "source=a,h264=1M", "source=a", "source=a,fps=1,due=1h"]
  expect divide(Tree.of(jobs_of(requests)), fleet_of([(300, 1), (100, 1)]), :alone)
    == Division { batch_of_job: [2, 1, 3, 0], worker_of_batch: [1, 0, 1, 1] }
}
