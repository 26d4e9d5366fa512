// Where and when a timed plan runs its batches, and how it reports late jobs.
import server/scenarios { CommandResult, run_command }
import ./runner { big_worker, run_lines, short_source, with_tool }

test "any cores or due makes a plan timed, and one with no jobs has no end" with scenarios {
  lines = each("{big_worker},cores=1", "{big_worker}\n{short_source},due=1h")
  stdout = "worker big (8,192 MiB, 1 core)\n  idle\n\nThere are no jobs.\n"
  with_tool(() => { expect run_lines([lines]) == CommandResult { stdout } })
}

test "each batch goes to the worker that would end it soonest" with scenarios {
  input = """
    worker slow memory=1GiB
    worker fast cores=4,memory=8GiB
    worker spare memory=8GiB
    source a size=1000x1000,fps=25,seconds=1000
    source b size=1000x1000,fps=25,seconds=1000
    source c size=1000x1000,fps=25,seconds=1000
    job x source=a,h264=3M
    job y source=b,av1=3M
    job z source=c,h265=3M
    """
  stdout = """
    worker slow (1,024 MiB, 1 core)
      batch 1: 141 MiB, 0h17m30s of CPU time, ends at 0h17m30s
        decode a
        h264=3000k => x

    worker fast (8,192 MiB, 4 cores)
      batch 1: 227 MiB, 1h24m10s of CPU time, ends at 0h21m03s
        decode b
        av1=3000k => y
      batch 2: 170 MiB, 0h50m50s of CPU time, ends at 0h33m45s
        decode c
        h265=3000k => z

    worker spare (8,192 MiB, 1 core)
      idle

    Without sharing:  6 steps, 2h32m30s of CPU time
    With this plan:   6 steps, 2h32m30s of CPU time
    Estimated saving: 0 steps, 0h00m00s of CPU time (0.0%)
    All done at:      0h33m45s

    """
  with_tool(() => {
    expect run_command("", input: input) == CommandResult { stdout }
  })
}

test "batches run in the order that they're due" with scenarios {
  input = """
    worker w memory=8GiB,cores=2
    source a size=1000x1000,fps=25,seconds=1000
    source b size=1000x1000,fps=25,seconds=1000,due=90m
    job archive source=a,av1=3M
    job web source=b,h264=3M
    job partner due=1h30m5s,source=b,avc=3000k
    job trial source=b,grain=8,due=36h
    """
  stdout = """
    worker w (8,192 MiB, 2 cores)
      batch 1: 141 MiB, 0h17m30s of CPU time, ends at 0h08m45s
        decode b
        h264=3000k => web => partner
      batch 2: 227 MiB, 1h24m10s of CPU time, ends at 0h50m50s
        decode b
        grain=8 (unknown option) => trial
      batch 3: 227 MiB, 1h24m10s of CPU time, ends at 1h32m55s
        decode a
        av1=3000k => archive

    Without sharing:  8 steps, 3h23m20s of CPU time
    With this plan:   6 steps, 3h05m50s of CPU time
    Estimated saving: 2 steps, 0h17m30s of CPU time (8.6%)
    All done at:      1h32m55s

    """
  stderr = "stepplan: warning: job trial shares no steps, since grain=8 is an unknown option\n"
  with_tool(() => {
    expect run_command("", input: input) == CommandResult { stdout, stderr }
  })
}

test "a late job is reported, and one that's ready just at its due time isn't" with scenarios {
  input = """
    worker w memory=8GiB,cores=7
    source a size=1000x1000,fps=25,seconds=1000
    source b size=1000x1000,fps=25,seconds=1000
    job missed source=b,av1=3M,due=10m
    job exact source=a,h264=3M,due=2m30s
    """
  stdout = """
    worker w (8,192 MiB, 7 cores)
      batch 1: 141 MiB, 0h17m30s of CPU time, ends at 0h02m30s
        decode a
        h264=3000k => exact
      batch 2: 227 MiB, 1h24m10s of CPU time, ends at 0h14m32s
        decode b
        av1=3000k => missed

    Without sharing:  4 steps, 1h41m40s of CPU time
    With this plan:   4 steps, 1h41m40s of CPU time
    Estimated saving: 0 steps, 0h00m00s of CPU time (0.0%)
    All done at:      0h14m32s
    Late: job missed, due at 0h10m00s, ready at 0h14m32s

    """
  with_tool(() => {
    expect run_command("", input: input) == CommandResult { exit_code: 4, stdout }
  })
}

test "a job that's late by part of a second is late, and its end is rounded up" with scenarios {
  input = """
    worker w memory=8GiB,cores=11
    source a size=1000x1000,fps=25,seconds=1000
    job j source=a,h264=3M,due=95s
    """
  stdout = """
    worker w (8,192 MiB, 11 cores)
      batch 1: 141 MiB, 0h17m30s of CPU time, ends at 0h01m36s
        decode a
        h264=3000k => j

    Without sharing:  2 steps, 0h17m30s of CPU time
    With this plan:   2 steps, 0h17m30s of CPU time
    Estimated saving: 0 steps, 0h00m00s of CPU time (0.0%)
    All done at:      0h01m36s
    Late: job j, due at 0h01m35s, ready at 0h01m36s

    """
  with_tool(() => {
    expect run_command("", input: input) == CommandResult { exit_code: 4, stdout }
  })
}

test "late jobs are listed in the order of the input" with scenarios {
  requests = "job y source=a,h264=1M,due=2s\njob z source=a,h264=1M\njob x source=a,h264=1M,due=1s"
  with_tool(() => {
    outcome = run_lines([big_worker, short_source, requests])
    expect outcome.exit_code == 4 and outcome.stdout.ends_with("""
      All done at:      0h00m14s
      Late: job y, due at 0h00m02s, ready at 0h00m14s
      Late: job x, due at 0h00m01s, ready at 0h00m14s

      """)
  })
}

test "the longest work and due times can be planned together" with scenarios {
  lines = [
    "worker one memory=8TiB",
    "worker many memory=8TiB,cores=65536",
    "source a size=65536x65536,fps=1000000,seconds=1000000000,due=1000000h",
    "job x source=a,av1=1M",
    "job y source=a,av1=2M,due=1s",
  ]
  with_tool(() => {
    outcome = run_lines(lines)
    expect outcome.exit_code == 4 and outcome.stdout.ends_with("""
      Late: job x, due at 1000000h00m00s, ready at 7318186666h40m00s
      Late: job y, due at 0h00m01s, ready at 7318186666h40m00s

      """)
  })
}

test "jobs that share an output each have their own due time, or else their source's"
    with scenarios {
  input = """
    worker w memory=8GiB,cores=2
    source film size=1080p,fps=24,seconds=600,due=5m
    job web source=film,h264=3M
    job archive source=film,h264=3M,due=1h
    job news source=film,avc=3000k,due=1m
    """
  stdout = """
    worker w (8,192 MiB, 2 cores)
      batch 1: 258 MiB, 0h20m54s of CPU time, ends at 0h10m28s
        decode film
        h264=3000k => web => archive => news

    Without sharing:  6 steps, 1h02m42s of CPU time
    With this plan:   2 steps, 0h20m54s of CPU time
    Estimated saving: 4 steps, 0h41m48s of CPU time (66.6%)
    All done at:      0h10m28s
    Late: job web, due at 0h05m00s, ready at 0h10m28s
    Late: job news, due at 0h01m00s, ready at 0h10m28s

    """
  with_tool(() => {
    expect run_command("", input: input) == CommandResult { exit_code: 4, stdout }
  })
}

test "a worker's cores are printed with commas" with scenarios {
  lines = ["worker w memory=8GiB,cores=1024", "source film size=1080p,fps=24,seconds=600"]
  stdout = "worker w (8,192 MiB, 1,024 cores)\n  idle\n\nThere are no jobs.\n"
  with_tool(() => { expect run_lines(lines) == CommandResult { stdout } })
}
