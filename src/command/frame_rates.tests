// Which frame rates match, and how they're printed.
import server/scenarios { CommandResult, run_command }
import ./runner { with_tool }

test "the trade's frame rates are printed as they're written" with scenarios {
  input = """
    worker w memory=8GiB
    source film size=1080p,fps=60,seconds=600
    job tv source=film,fps=29.97,h264=6M
    job cinema source=film,fps=23.976,h264=6M
    job sport source=film,fps=59.94,h264=8M
    """
  stdout = """
    worker w (8,192 MiB)
      batch 1: 712 MiB, 1h40m40s of CPU time
        decode film
        ├─ fps=29.97
        │  h264=6000k => tv
        ├─ fps=23.976
        │  h264=6000k => cinema
        └─ fps=59.94
           h264=8000k => sport

    Without sharing:  9 steps, 1h45m39s of CPU time
    With this plan:   7 steps, 1h40m40s of CPU time
    Estimated saving: 2 steps, 0h04m58s of CPU time (4.7%)

    """
  with_tool(() => {
    expect run_command("", input: input) == CommandResult { stdout }
  })
}

test "a rate is printed one way, however a job or its preset wrote it" with scenarios {
  input = """
    worker w memory=8GiB
    source film size=1080p,fps=60,seconds=600
    preset us scale=720p,fps=5994/200
    job a source=film,scale=720p,fps=29.970,h264=3M
    job b source=film,scale=720p,fps=2997/100,h264=3M
    job c source=film,preset=us,h265=2M
    """
  stdout = """
    worker w (8,192 MiB)
      batch 1: 329 MiB, 0h50m57s of CPU time
        decode film
        scale=1280x720
        fps=29.97
        ├─ h264=3000k => a => b
        └─ h265=2000k => c

    Without sharing:  12 steps, 1h15m33s of CPU time
    With this plan:   5 steps, 0h50m57s of CPU time
    Estimated saving: 7 steps, 0h24m35s of CPU time (32.5%)

    """
  with_tool(() => {
    expect run_command("", input: input) == CommandResult { stdout }
  })
}

test "a whole rate has no point and no commas" with scenarios {
  input = """
    worker w memory=8GiB
    source film size=1080p,fps=60,seconds=600
    job a source=film,fps=film
    job b source=film,fps=24.000
    job c source=film,fps=48/2
    job d source=film,fps=pal
    job e source=film,fps=100.0
    job f source=film,fps=1000000
    """
  stdout = """
    worker w (8,192 MiB)
      batch 1: 152 MiB, 345h43m03s of CPU time
        decode film
        ├─ fps=24 => a => b => c
        ├─ fps=25 => d
        ├─ fps=100 => e
        └─ fps=1000000 => f

    Without sharing:  12 steps, 345h57m58s of CPU time
    With this plan:   5 steps, 345h43m03s of CPU time
    Estimated saving: 7 steps, 0h14m55s of CPU time (0.0%)

    """
  with_tool(() => {
    expect run_command("", input: input) == CommandResult { stdout }
  })
}

test "a rate's zeros are printed just where they count" with scenarios {
  input = """
    worker w memory=8GiB
    source film size=1080p,fps=60,seconds=600
    job a source=film,fps=1/2
    job b source=film,fps=1/8
    job c source=film,fps=1/20
    job d source=film,fps=1/1000
    job e source=film,fps=010.050
    job f source=film,fps=999999.999
    """
  stdout = """
    worker w (8,192 MiB)
      batch 1: 196 MiB, 345h44m42s of CPU time
        decode film
        ├─ fps=0.5 => a
        ├─ fps=0.125 => b
        ├─ fps=0.05 => c
        ├─ fps=0.001 => d
        ├─ fps=10.05 => e
        └─ fps=999999.999 => f

    Without sharing:  12 steps, 345h57m09s of CPU time
    With this plan:   7 steps, 345h44m42s of CPU time
    Estimated saving: 5 steps, 0h12m26s of CPU time (0.0%)

    """
  with_tool(() => {
    expect run_command("", input: input) == CommandResult { stdout }
  })
}

test "a timed plan prints short decimals too" with scenarios {
  input = """
    worker w memory=8GiB,cores=4
    source film size=1080p,fps=60,seconds=600,due=1m
    job web source=film,scale=720p,fps=2997/125,h264=3M
    """
  stdout = """
    worker w (8,192 MiB, 4 cores)
      batch 1: 207 MiB, 0h15m36s of CPU time, ends at 0h03m55s
        decode film
        scale=1280x720
        fps=23.976
        h264=3000k => web

    Without sharing:  4 steps, 0h15m36s of CPU time
    With this plan:   4 steps, 0h15m36s of CPU time
    Estimated saving: 0 steps, 0h00m00s of CPU time (0.0%)
    All done at:      0h03m55s
    Late: job web, due at 0h01m00s, ready at 0h03m55s

    """
  with_tool(() => {
    expect run_command("", input: input) == CommandResult { exit_code: 4, stdout }
  })
}

test "nearly equal rates stay distinct, and one with no short decimal is a fraction"
    with scenarios {
  input = """
    worker w memory=8GiB
    source film size=1080p,fps=60,seconds=600
    job a source=film,fps=ntsc
    job b source=film,fps=29.97
    job c source=film,fps=60000/2002
    job d source=film,fps=29.9701
    job e source=film,fps=0.0625
    """
  stdout = """
    worker w (8,192 MiB)
      batch 1: 152 MiB, 0h07m27s of CPU time
        decode film
        ├─ fps=30000/1001 => a => c
        ├─ fps=29.97 => b
        ├─ fps=299701/10000 => d
        └─ fps=1/16 => e

    Without sharing:  10 steps, 0h18m39s of CPU time
    With this plan:   5 steps, 0h07m27s of CPU time
    Estimated saving: 5 steps, 0h11m11s of CPU time (60.0%)

    """
  with_tool(() => {
    expect run_command("", input: input) == CommandResult { stdout }
  })
}
