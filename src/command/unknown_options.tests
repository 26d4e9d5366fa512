// Unknown options, and `largest`, which says how large a picture they put out.
import server/scenarios { CommandResult, run_command }
import ./runner { big_worker, example, refusal, run_lines, short_source, small_worker, with_tool }

test "an unknown option gets a warning, and its job is still planned" with scenarios {
  with_tool(() => {
    outcome = run_command("", input: "{example}\njob z source=a,hdr")
    expect outcome.exit_code == 0 and outcome.stdout.contains("hdr (unknown option) => z\n")
    expect outcome.stderr
      == "stepplan: warning: job z shares no steps, since hdr is an unknown option\n"
  })
}

test "an option can start with a digit in a preset, or after a unit" with scenarios {
  job = "job j source=a,fps=24,preset=two,h265=3M,10bit"
  stdout = """
    worker big (8,192 MiB)
      batch 1: 194 MiB, 0h02m53s of CPU time
        decode a
        fps=24
        2pass (unknown option)
        h265=3000k
        10bit (unknown option) => j

    Without sharing:  5 steps, 0h02m53s of CPU time
    With this plan:   5 steps, 0h02m53s of CPU time
    Estimated saving: 0 steps, 0h00m00s of CPU time (0.0%)

    """
  with_tool(() => {
    outcome = run_lines([big_worker, short_source, "preset two 2pass", job])
    expect outcome.exit_code == 0 and outcome.stdout == stdout and outcome.stderr.contains("10bit")
  })
}

test "an unknown option that looks like a rate is printed as written" with scenarios {
  input = """
    worker w memory=8GiB
    source film size=1080p,fps=60,seconds=600
    job trial source=film,fps=25/2,FPS=2997/100,h264=1M
    job plain source=film,fps=12.50,h264=1M
    """
  stdout = """
    worker w (8,192 MiB)
      batch 1: 652 MiB, 1h05m56s of CPU time
        decode film
        fps=12.5
        FPS=2997/100 (unknown option)
        h264=1000k => trial
      batch 2: 280 MiB, 0h14m06s of CPU time
        decode film
        fps=12.5
        h264=1000k => plain

    Without sharing:  7 steps, 1h20m02s of CPU time
    With this plan:   7 steps, 1h20m02s of CPU time
    Estimated saving: 0 steps, 0h00m00s of CPU time (0.0%)

    """
  stderr = "stepplan: warning: job trial shares no steps, since FPS=2997/100 is an unknown option\n"
  with_tool(() => {
    expect run_command("", input: input) == CommandResult { stdout, stderr }
  })
}

test "equal jobs with an unknown option each get their own output" with scenarios {
  input = """
    worker w memory=8GiB
    source film size=1080p,fps=24,seconds=3600
    job trial source=film,grain=8,h264=3M,due=1h
    job again source=film,grain=8,h264=3M
    """
  stdout = """
    worker w (8,192 MiB, 1 core)
      batch 1: 630 MiB, 12h02m36s of CPU time, ends at 12h02m37s
        decode film
        grain=8 (unknown option)
        h264=3000k => trial
      batch 2: 630 MiB, 12h02m36s of CPU time, ends at 24h05m13s
        decode film
        grain=8 (unknown option)
        h264=3000k => again

    Without sharing:  6 steps, 24h05m12s of CPU time
    With this plan:   6 steps, 24h05m12s of CPU time
    Estimated saving: 0 steps, 0h00m00s of CPU time (0.0%)
    All done at:      24h05m13s
    Late: job trial, due at 1h00m00s, ready at 12h02m37s

    """
  stderr = """
    stepplan: warning: job trial shares no steps, since grain=8 is an unknown option
    stepplan: warning: job again shares no steps, since grain=8 is an unknown option

    """
  with_tool(() => {
    expect run_command("", input: input) == CommandResult { exit_code: 4, stdout, stderr }
  })
}

test "an unknown option doesn't excuse a crop that's too large" with scenarios {
  message = "line 4: crop=3840x2160: the picture is only 640x360 at that point"
    + "; if an unknown option makes it larger, say how large with largest=SIZE"
  with_tool(() => {
    expect run_lines([big_worker, small_worker, short_source, "job j source=a,pad=4k,crop=4k"])
      == refusal(message)
  })
}

test "a job that enlarges its picture goes to a worker that can hold it" with scenarios {
  job = "job j source=a,pad=4k,crop=4k,largest=4k"
  stdout = """
    worker big (8,192 MiB)
      batch 1: 1,502 MiB, 0h40m01s of CPU time
        decode a
        pad=4k (unknown option)
        crop=3840x2160 => j

    worker small (256 MiB)
      idle

    Without sharing:  3 steps, 0h40m01s of CPU time
    With this plan:   3 steps, 0h40m01s of CPU time
    Estimated saving: 0 steps, 0h00m00s of CPU time (0.0%)

    """
  stderr = "stepplan: warning: job j shares no steps, since pad=4k is an unknown option\n"
  with_tool(() => {
    expect run_lines([big_worker, small_worker, short_source, job])
      == CommandResult { stdout, stderr }
  })
}

test "there's no plan if a preset enlarges the picture beyond every worker" with scenarios {
  job = "job j largest=3840x2160,source=a,preset=boxed,h264=3M"
  with_tool(() => {
    expect run_lines([small_worker, short_source, "preset boxed pad=4k", job]) == CommandResult {
      exit_code: 1,
      stderr: "stepplan: warning: job j shares no steps, since pad=4k is an unknown option\n"
        + "stepplan: job j needs 2,190 MiB, and no worker has that much\n",
    }
  })
}

test "a job with largest and no unknown option shares its steps" with scenarios {
  requests = "job x source=a,largest=4k,h264=3M\njob y source=a,avc=3000k"
  stdout = """
    worker big (8,192 MiB)
      batch 1: 58 MiB, 0h00m13s of CPU time
        decode a
        h264=3000k => x => y

    Without sharing:  4 steps, 0h00m27s of CPU time
    With this plan:   2 steps, 0h00m13s of CPU time
    Estimated saving: 2 steps, 0h00m13s of CPU time (50.0%)

    """
  with_tool(() => {
    expect run_lines([big_worker, short_source, requests]) == CommandResult { stdout }
  })
}
