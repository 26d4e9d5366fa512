// At 1080p, decoding takes 64 MiB, denoising 40, a change of rate 22 and H.264 194.
import ./fixtures { jobs_of, workers_of }

fn divided(option_strings: [Text], memories_mib: [Int]) -> Division {
  divide(Tree.of(jobs_of(option_strings)), workers_of(memories_mib))
}

test "a tree is only cut if the largest worker can't hold it" {
  requests: List<Text> = ["source=a,h264=1M", "source=a,h264=2M"]
  expect divided(requests, [300, 452]) == Division { batch_of_job: [0, 0], worker_of_batch: [1] }
  expect divided(requests, [300, 451]).worker_of_batch == [0, 1]
}

test "the jobs that share the most stay together" {
  requests: List<Text> = [
    "source=a,denoise=1,h264=1M",
    "source=a,denoise=2,h264=1M",
    "source=a,denoise=1,h264=2M",
    "source=a,denoise=2,h264=2M",
  ]
  batch = divided(requests, [600]).batch_of_job
  expect batch[0] == batch[2] and batch[1] == batch[3] and batch[0] != batch[1]
}

test "equivalent jobs stay together on a full worker" {
  expect divided(["source=a,h264=1M", "source=a,avc=1000k"], [258]).batch_of_job == [0, 0]
}

test "short batches go to the worker that has less to do" {
  requests: List<Text> = ["source=a,fps=1", "source=b,fps=1", "source=a,hdr"]
  expect divided(requests, [1000, 1000]).worker_of_batch == [0, 1, 1]
}

test "a tie goes to the smallest worker that's big enough" {
  expect divided(["source=a"], [1000, 63, 64]).worker_of_batch == [2]
}

test "a job that no worker can hold is refused" {
  expect divided(["source=a", "source=a,h264=1M"], [257, 100]) fails NoWorkerFits {
    job: "j1",
    memory_mib: 258,
  }

  expect divided(["source=a"], []) fails NoWorkerFits { job: "j0", memory_mib: 64 }
}
