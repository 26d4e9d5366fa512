// Decoding the source takes 9.95 s, and encoding it 199.07 s.
import ./fixtures { jobs_of, workers_of }

fn two_encodings(memories_mib: [Int]) -> Text {
  workers = workers_of(memories_mib)
  render(Plan(jobs_of(["source=a,h264=1M", "source=a,h264=2M"]), workers), workers)
}

test "a plan lists every worker, and then the savings" {
  expect two_encodings([2048, 300]) == """
    worker w0 (2,048 MiB)
      batch 1: 452 MiB, 0h06m48s of CPU time
        decode a
        ├─ h264=1000k => j0
        └─ h264=2000k => j1

    worker w1 (300 MiB)
      idle

    Without sharing:  4 steps, 0h06m58s of CPU time
    With this plan:   3 steps, 0h06m48s of CPU time
    Estimated saving: 1 step, 0h00m09s of CPU time (2.3%)

    """
}

test "a step that's repeated for lack of memory isn't counted as saved" {
  text = two_encodings([300])
  expect text.contains("batch 2: 258 MiB")
  expect text.ends_with("Estimated saving: 0 steps, 0h00m00s of CPU time (0.0%)\n")
}

expect render(Plan([], []), []) == "There are no jobs.\n"
expect cpu_time(90_061_999_999_999) == "25h01m01s of CPU time"
