// What a timed plan changes when its first plan has a late job.
import server/scenarios { CommandResult, run_command }
import ./runner { big_worker, run_lines, short_source, with_tool }

test "jobs give up sharing to be on time" with scenarios {
  lines = [
    big_worker,
    "worker other memory=8GiB",
    "{short_source},due=14s",
    "job x source=a,h264=1M",
    "job y source=a,h264=2M",
  ]
  with_tool(() => {
    outcome = run_lines(lines)
    expect outcome.exit_code == 0 and outcome.stdout.ends_with("""
      Estimated saving: 0 steps, 0h00m00s of CPU time (0.0%)
      All done at:      0h00m14s

      """)
  })
}

test "a tree is cut across workers to meet a due time" with scenarios {
  input = """
    worker fast memory=8GiB,cores=4
    worker slow memory=8GiB,cores=2
    source a size=1000x1000,fps=25,seconds=1000,due=26m
    job x source=a,denoise=3,av1=3M
    job y source=a,denoise=3,h264=3M
    job z source=a,denoise=3,h264=6M
    """
  stdout = """
    worker fast (8,192 MiB, 4 cores)
      batch 1: 255 MiB, 1h32m30s of CPU time, ends at 0h23m08s
        decode a
        denoise=3
        av1=3000k => x

    worker slow (8,192 MiB, 2 cores)
      batch 1: 271 MiB, 0h42m30s of CPU time, ends at 0h21m15s
        decode a
        denoise=3
        ├─ h264=3000k => y
        └─ h264=6000k => z

    Without sharing:  9 steps, 2h24m10s of CPU time
    With this plan:   7 steps, 2h15m00s of CPU time
    Estimated saving: 2 steps, 0h09m10s of CPU time (6.3%)
    All done at:      0h23m08s

    """
  with_tool(() => {
    expect run_command("", input: input) == CommandResult { stdout }
  })
}

test "an urgent preview is cut from its film, whose other jobs still share" with scenarios {
  input = """
    worker w memory=8GiB
    source a size=1000x1000,fps=25,seconds=1000,due=5h
    job tv source=a,denoise=3,h265=15M
    job archive source=a,denoise=3,av1=9M
    job preview source=a,denoise=3,due=15m,scale=500x500,h264=1M
    """
  stdout = """
    worker w (8,192 MiB, 1 core)
      batch 1: 127 MiB, 0h14m35s of CPU time, ends at 0h14m35s
        decode a
        denoise=3
        scale=500x500
        h264=1000k => preview
      batch 2: 386 MiB, 2h22m30s of CPU time, ends at 2h37m05s
        decode a
        denoise=3
        ├─ h265=15000k => tv
        └─ av1=9000k => archive

    Without sharing:  10 steps, 2h46m15s of CPU time
    With this plan:   8 steps, 2h37m05s of CPU time
    Estimated saving: 2 steps, 0h09m10s of CPU time (5.5%)
    All done at:      2h37m05s

    """
  with_tool(() => {
    expect run_command("", input: input) == CommandResult { stdout }
  })
}

test "an output that an urgent job needs isn't encoded again for another" with scenarios {
  input = """
    worker w memory=8GiB
    source film size=1080p,fps=24,seconds=3600
    job premiere source=film,av1=3M,due=12h
    job archive source=film,av1=3000k
    job web source=film,h264=3M
    """
  stdout = """
    worker w (8,192 MiB, 1 core)
      batch 1: 436 MiB, 10h03m10s of CPU time, ends at 10h03m11s
        decode film
        av1=3000k => premiere => archive
      batch 2: 258 MiB, 2h05m24s of CPU time, ends at 12h08m35s
        decode film
        h264=3000k => web

    Without sharing:  6 steps, 22h11m44s of CPU time
    With this plan:   4 steps, 12h08m34s of CPU time
    Estimated saving: 2 steps, 10h03m10s of CPU time (45.2%)
    All done at:      12h08m35s

    """
  with_tool(() => {
    expect run_command("", input: input) == CommandResult { stdout }
  })
}

test "an output is taken from an earlier batch that makes it on the way to another" with scenarios {
  input = """
    worker w memory=8GiB
    source film size=1080p,fps=24,seconds=3600
    job premiere source=film,denoise=3,av1=3M,due=12h
    job master source=film,denoise=3
    job web source=film,h264=3M
    """
  stdout = """
    worker w (8,192 MiB, 1 core)
      batch 1: 476 MiB, 11h02m53s of CPU time, ends at 11h02m54s
        decode film
        denoise=3 => master
        av1=3000k => premiere
      batch 2: 258 MiB, 2h05m24s of CPU time, ends at 13h08m18s
        decode film
        h264=3000k => web

    Without sharing:  7 steps, 14h13m59s of CPU time
    With this plan:   5 steps, 13h08m17s of CPU time
    Estimated saving: 2 steps, 1h05m41s of CPU time (7.6%)
    All done at:      13h08m18s

    """
  with_tool(() => {
    expect run_command("", input: input) == CommandResult { stdout }
  })
}

test "a long job gives way to two short ones" with scenarios {
  input = """
    worker w memory=8GiB
    source film size=1080p,fps=24,seconds=900
    source a size=1080p,fps=24,seconds=600
    source b size=1080p,fps=24,seconds=600
    job long source=film,h264=3M,due=32m
    job news source=a,h264=3M,due=33m
    job sport source=b,h264=3M,due=45m
    """
  stdout = """
    worker w (8,192 MiB, 1 core)
      batch 1: 258 MiB, 0h20m54s of CPU time, ends at 0h20m55s
        decode a
        h264=3000k => news
      batch 2: 258 MiB, 0h20m54s of CPU time, ends at 0h41m49s
        decode b
        h264=3000k => sport
      batch 3: 258 MiB, 0h31m21s of CPU time, ends at 1h13m10s
        decode film
        h264=3000k => long

    Without sharing:  6 steps, 1h13m09s of CPU time
    With this plan:   6 steps, 1h13m09s of CPU time
    Estimated saving: 0 steps, 0h00m00s of CPU time (0.0%)
    All done at:      1h13m10s
    Late: job long, due at 0h32m00s, ready at 1h13m10s

    """
  with_tool(() => {
    expect run_command("", input: input) == CommandResult { exit_code: 4, stdout }
  })
}

test "a long job keeps its place if giving way would only make the worst lateness greater"
    with scenarios {
  input = """
    worker w memory=8GiB
    source film size=1080p,fps=24,seconds=900
    source a size=1080p,fps=24,seconds=600
    source b size=1080p,fps=24,seconds=600
    job long source=film,h264=3M,due=32m
    job news source=a,h264=3M,due=33m
    """
  stdout = """
    worker w (8,192 MiB, 1 core)
      batch 1: 258 MiB, 0h31m21s of CPU time, ends at 0h31m22s
        decode film
        h264=3000k => long
      batch 2: 258 MiB, 0h20m54s of CPU time, ends at 0h52m16s
        decode a
        h264=3000k => news

    Without sharing:  4 steps, 0h52m15s of CPU time
    With this plan:   4 steps, 0h52m15s of CPU time
    Estimated saving: 0 steps, 0h00m00s of CPU time (0.0%)
    All done at:      0h52m16s
    Late: job news, due at 0h33m00s, ready at 0h52m16s

    """
  with_tool(() => {
    expect run_command("", input: input) == CommandResult { exit_code: 4, stdout }
  })
}
