// These tests run the real main on a simulated machine.
import server/scenarios { CommandResult, run_command, start_command }
import ./fixtures { Request, declarations, jobs_of, workers_of }

const example = """
  worker w memory=1GiB
  source a size=1080p,fps=24,seconds=100
  preset p fps=24.0,h264=1M
  job x source=a,preset=p
  job y fps=48/2,avc=1000k,source=a
  """

fn with_tool(scene: fn()) {
  scenarios.run(main, autostart: false, files: [("in", example)], scene)
}

test "a plan is made from a file or from standard input" with scenarios {
  stdout = """
    worker w (1,024 MiB)
      batch 1: 280 MiB, 0h03m33s of CPU time
        decode a
        fps=24
        h264=1000k => x => y

    Without sharing:  6 steps, 0h07m07s of CPU time
    With this plan:   3 steps, 0h03m33s of CPU time
    Estimated saving: 3 steps, 0h03m33s of CPU time (50.0%)

    """
  with_tool(() => {
    expect run_command("in") == CommandResult { stdout }
    expect run_command("", input: example) == CommandResult { stdout }
    expect run_command("-", input: example.replace("\n", "\r\n")) == CommandResult { stdout }
  })
}

test "every job and worker in the input reaches the plan" (requests: List<Request>) with scenarios {
  workers = workers_of([300, 1_000_000, 700])
  option_strings = requests.map(request => request.options()) + ["source=b"]

  var input = "{declarations}\n"
  for at, text in option_strings { input.add("job j{at} {text}\n") }
  for worker in workers {
    input.add("worker {worker.name} memory={worker.memory_mib}MiB\n")
  }

  expected = report.render(Plan(jobs_of(option_strings), workers), workers)
  with_tool(() => {
    outcome = run_command("", input: input)
    expect outcome.exit_code == 0 and outcome.stdout == expected
  })
}

const name_pieces: List<Text> = ["a", "Z", "7", ".", "/", "_", "#", ";", "=", "%", "É", "映"]

test "names and unknown options are printed as they were written" (picks: List<u8>) with scenarios {
  name = "N" + picks.map(pick => name_pieces[Int(pick) % name_pieces.size]).join("")
  input = """
    worker w{name} memory=1GiB
    \tsource s{name}\tsize=1080p,fps=24,seconds=100
    preset p{name} u{name}
      job  j{name}  source=s{name},preset=p{name},v{name}
    """
  stdout_start = """
    worker w{name} (1,024 MiB)
      batch 1: 808 MiB, 0h33m20s of CPU time
        decode s{name}
        u{name} (unknown option)
        v{name} (unknown option) => j{name}

    """
  stderr = """
    stepplan: warning: job j{name} shares no steps, since u{name} is an unknown option
    stepplan: warning: job j{name} shares no steps, since v{name} is an unknown option

    """
  with_tool(() => {
    outcome = run_command("", input: input)
    expect outcome.exit_code == 0 and outcome.stderr == stderr
    expect outcome.stdout.starts_with(stdout_start)
  })
}

test "every bad line is reported, and there's no plan" with scenarios {
  stderr = """
    stepplan: line 6: denoise=3x: expected a strength from 1 to 10
    stepplan: line 8: x is already declared

    """
  with_tool(() => {
    expect run_command("", input: "{example}\njob z source=a,denoise=3x\n\njob x source=a")
      == CommandResult { exit_code: 1, stderr }
  })
}

test "an unknown option gets a warning, and its job is still planned" with scenarios {
  with_tool(() => {
    outcome = run_command("", input: "{example}\njob z source=a,hdr")
    expect outcome.exit_code == 0 and outcome.stdout.contains("hdr (unknown option) => z\n")
    expect outcome.stderr
      == "stepplan: warning: job z shares no steps, since hdr is an unknown option\n"
  })
}

test "there's no plan if a job fits on no worker" with scenarios {
  stderr = "stepplan: job x needs 280 MiB, and no worker has that much\n"
  with_tool(() => {
    expect run_command("", input: example.replace("1GiB", "279MiB"))
      == CommandResult { exit_code: 1, stderr }
  })
}

test "a missing file or a wrong flag exits with 2" with scenarios {
  with_tool(() => {
    expect run_command("x")
      == CommandResult { exit_code: 2, stderr: "stepplan: \"x\": no such file or folder\n" }
    expect run_command("--fast").exit_code == 2
    expect run_command("--help").stdout.contains("usage")
  })
}

test "a reader that goes away ends the tool with 141" with scenarios {
  with_tool(() => {
    process = start_command("in")
    process.close_output()
    expect process.wait_for_exit(1m) == 141
  })
}

test "damaged input gets a plan or a reason" (position: u16, new_byte: u8?) with scenarios {
  var input = copy example.bytes
  index = Int(position) % input.size
  if new_byte is some(byte) { input[index] = byte } else { input.truncate(index) }

  with_tool(() => {
    scenarios.write_file("damaged", input)
    outcome = run_command("damaged")
    if outcome.stdout.is_empty() {
      expect outcome.exit_code == 1 and outcome.stderr.starts_with("stepplan: ")
    } else {
      expect outcome.exit_code == 0
    }
  })
}

const big_worker = "worker big memory=8GiB"
const short_source = "source a size=360p,fps=24,seconds=60"
const worker_w = "worker w memory=8GiB"
const hour_film = "source film size=1080p,fps=24,seconds=3600"

fn run_lines(lines: [Str]) -> CommandResult { run_command("", input: lines.join("\n") + "\n") }

fn refusal(message: Str) -> CommandResult {
  CommandResult { exit_code: 1, stderr: "stepplan: {message}\n" }
}

test "there's no plan if a comma may have cut a number short" with scenarios {
  written = each("h264=3,000kbps", "fps=29,97fps", "fps=24,2pass")
  refused = refusal("line 3: {written}: a number can't have a comma")
  with_tool(() => {
    expect run_lines([big_worker, short_source, "job j source=a,{written}"]) == refused
    expect run_lines([big_worker, short_source, "preset p {written}", "job j source=a,h264=3M"])
      == refused
  })
}

test "there's no plan if a comma may have cut largest short" with scenarios {
  with_tool(() => {
    expect run_lines([big_worker, short_source, "job j source=a,pad=4k,largest=3840x21,60p"])
      == refusal("line 3: largest=3840x21,60p: a number can't have a comma")
  })
}

test "an option can start with a digit in a preset, or after a unit" with scenarios {
  job = "job j source=a,fps=24,preset=two,h265=3M,10bit"
  stdout = """
    worker big (8,192 MiB)
      batch 1: 194 MiB, 0h02m53s of CPU time
        decode a
        fps=24
        2pass (unknown option)
        h265=3000k
        10bit (unknown option) => j

    Without sharing:  5 steps, 0h02m53s of CPU time
    With this plan:   5 steps, 0h02m53s of CPU time
    Estimated saving: 0 steps, 0h00m00s of CPU time (0.0%)

    """
  with_tool(() => {
    outcome = run_lines([big_worker, short_source, "preset two 2pass", job])
    expect outcome.exit_code == 0 and outcome.stdout == stdout and outcome.stderr.contains("10bit")
  })
}

const small_worker = "worker small memory=256MiB"

test "an unknown option doesn't excuse a crop that's too large" with scenarios {
  message = "line 4: crop=3840x2160: the picture is only 640x360 at that point"
    + "; if an unknown option makes it larger, say how large with largest=SIZE"
  with_tool(() => {
    expect run_lines([big_worker, small_worker, short_source, "job j source=a,pad=4k,crop=4k"])
      == refusal(message)
  })
}

test "a job that enlarges its picture goes to a worker that can hold it" with scenarios {
  job = "job j source=a,pad=4k,crop=4k,largest=4k"
  stdout = """
    worker big (8,192 MiB)
      batch 1: 1,502 MiB, 0h40m01s of CPU time
        decode a
        pad=4k (unknown option)
        crop=3840x2160 => j

    worker small (256 MiB)
      idle

    Without sharing:  3 steps, 0h40m01s of CPU time
    With this plan:   3 steps, 0h40m01s of CPU time
    Estimated saving: 0 steps, 0h00m00s of CPU time (0.0%)

    """
  stderr = "stepplan: warning: job j shares no steps, since pad=4k is an unknown option\n"
  with_tool(() => {
    expect run_lines([big_worker, small_worker, short_source, job])
      == CommandResult { stdout, stderr }
  })
}

test "there's no plan if a preset enlarges the picture beyond every worker" with scenarios {
  job = "job j largest=3840x2160,source=a,preset=boxed,h264=3M"
  with_tool(() => {
    expect run_lines([small_worker, short_source, "preset boxed pad=4k", job]) == CommandResult {
      exit_code: 1,
      stderr: "stepplan: warning: job j shares no steps, since pad=4k is an unknown option\n"
        + "stepplan: job j needs 2,190 MiB, and no worker has that much\n",
    }
  })
}

test "a job with largest and no unknown option shares its steps" with scenarios {
  requests = "job x source=a,largest=4k,h264=3M\njob y source=a,avc=3000k"
  stdout = """
    worker big (8,192 MiB)
      batch 1: 58 MiB, 0h00m13s of CPU time
        decode a
        h264=3000k => x => y

    Without sharing:  4 steps, 0h00m27s of CPU time
    With this plan:   2 steps, 0h00m13s of CPU time
    Estimated saving: 2 steps, 0h00m13s of CPU time (50.0%)

    """
  with_tool(() => {
    expect run_lines([big_worker, short_source, requests]) == CommandResult { stdout }
  })
}

test "there's no plan if a source's or a preset's name has a comma" with scenarios {
  (kind, lines) = each(
    ("source", "source a,b size=4k,fps=24,seconds=60\njob j source=a,b,h264=3M"),
    ("preset", "preset a,b scale=4k\npreset a scale=720p\njob j source=a,preset=a,b"),
  )
  with_tool(() => {
    expect run_lines([big_worker, short_source, lines])
      == refusal("line 3: a,b: a {kind}'s name can't have a comma")
  })
}

test "each batch goes to the worker that would end it soonest" with scenarios {
  input = """
    worker slow memory=1GiB
    worker fast cores=4,memory=8GiB
    worker spare memory=8GiB
    source a size=1000x1000,fps=25,seconds=1000
    source b size=1000x1000,fps=25,seconds=1000
    source c size=1000x1000,fps=25,seconds=1000
    job x source=a,h264=3M
    job y source=b,av1=3M
    job z source=c,h265=3M
    """
  stdout = """
    worker slow (1,024 MiB, 1 core)
      batch 1: 141 MiB, 0h17m30s of CPU time, ends at 0h17m30s
        decode a
        h264=3000k => x

    worker fast (8,192 MiB, 4 cores)
      batch 1: 227 MiB, 1h24m10s of CPU time, ends at 0h21m03s
        decode b
        av1=3000k => y
      batch 2: 170 MiB, 0h50m50s of CPU time, ends at 0h33m45s
        decode c
        h265=3000k => z

    worker spare (8,192 MiB, 1 core)
      idle

    Without sharing:  6 steps, 2h32m30s of CPU time
    With this plan:   6 steps, 2h32m30s of CPU time
    Estimated saving: 0 steps, 0h00m00s of CPU time (0.0%)
    All done at:      0h33m45s

    """
  with_tool(() => {
    expect run_command("", input: input) == CommandResult { stdout }
  })
}

test "batches run in the order that they're due" with scenarios {
  input = """
    worker w memory=8GiB,cores=2
    source a size=1000x1000,fps=25,seconds=1000
    source b size=1000x1000,fps=25,seconds=1000,due=90m
    job archive source=a,av1=3M
    job web source=b,h264=3M
    job partner due=1h30m5s,source=b,avc=3000k
    job trial source=b,grain=8,due=36h
    """
  stdout = """
    worker w (8,192 MiB, 2 cores)
      batch 1: 141 MiB, 0h17m30s of CPU time, ends at 0h08m45s
        decode b
        h264=3000k => web => partner
      batch 2: 227 MiB, 1h24m10s of CPU time, ends at 0h50m50s
        decode b
        grain=8 (unknown option) => trial
      batch 3: 227 MiB, 1h24m10s of CPU time, ends at 1h32m55s
        decode a
        av1=3000k => archive

    Without sharing:  8 steps, 3h23m20s of CPU time
    With this plan:   6 steps, 3h05m50s of CPU time
    Estimated saving: 2 steps, 0h17m30s of CPU time (8.6%)
    All done at:      1h32m55s

    """
  stderr = "stepplan: warning: job trial shares no steps, since grain=8 is an unknown option\n"
  with_tool(() => {
    expect run_command("", input: input) == CommandResult { stdout, stderr }
  })
}

test "a late job is reported, and one that's ready just at its due time isn't" with scenarios {
  input = """
    worker w memory=8GiB,cores=7
    source a size=1000x1000,fps=25,seconds=1000
    source b size=1000x1000,fps=25,seconds=1000
    job missed source=b,av1=3M,due=10m
    job exact source=a,h264=3M,due=2m30s
    """
  stdout = """
    worker w (8,192 MiB, 7 cores)
      batch 1: 141 MiB, 0h17m30s of CPU time, ends at 0h02m30s
        decode a
        h264=3000k => exact
      batch 2: 227 MiB, 1h24m10s of CPU time, ends at 0h14m32s
        decode b
        av1=3000k => missed

    Without sharing:  4 steps, 1h41m40s of CPU time
    With this plan:   4 steps, 1h41m40s of CPU time
    Estimated saving: 0 steps, 0h00m00s of CPU time (0.0%)
    All done at:      0h14m32s
    Late: job missed, due at 0h10m00s, ready at 0h14m32s

    """
  with_tool(() => {
    expect run_command("", input: input) == CommandResult { exit_code: 4, stdout }
  })
}

test "a job that's late by part of a second is late, and its end is rounded up" with scenarios {
  input = """
    worker w memory=8GiB,cores=11
    source a size=1000x1000,fps=25,seconds=1000
    job j source=a,h264=3M,due=95s
    """
  stdout = """
    worker w (8,192 MiB, 11 cores)
      batch 1: 141 MiB, 0h17m30s of CPU time, ends at 0h01m36s
        decode a
        h264=3000k => j

    Without sharing:  2 steps, 0h17m30s of CPU time
    With this plan:   2 steps, 0h17m30s of CPU time
    Estimated saving: 0 steps, 0h00m00s of CPU time (0.0%)
    All done at:      0h01m36s
    Late: job j, due at 0h01m35s, ready at 0h01m36s

    """
  with_tool(() => {
    expect run_command("", input: input) == CommandResult { exit_code: 4, stdout }
  })
}

test "there's no plan if a due time has no unit" with scenarios {
  message = "line 3: due=90: expected a time such as 36h, 90m or 1h30m5s, from 1s to 1000000h"
  with_tool(() => {
    expect run_lines([big_worker, short_source, "job j source=a,h264=3M,due=90"])
      == refusal(message)
  })
}

test "any cores or due makes a plan timed, and one with no jobs has no end" with scenarios {
  lines = each("{big_worker},cores=1", "{big_worker}\n{short_source},due=1h")
  stdout = "worker big (8,192 MiB, 1 core)\n  idle\n\nThere are no jobs.\n"
  with_tool(() => { expect run_lines([lines]) == CommandResult { stdout } })
}

test "late jobs are listed in the order of the input" with scenarios {
  requests = "job y source=a,h264=1M,due=2s\njob z source=a,h264=1M\njob x source=a,h264=1M,due=1s"
  with_tool(() => {
    outcome = run_lines([big_worker, short_source, requests])
    expect outcome.exit_code == 4 and outcome.stdout.ends_with("""
      All done at:      0h00m14s
      Late: job y, due at 0h00m02s, ready at 0h00m14s
      Late: job x, due at 0h00m01s, ready at 0h00m14s

      """)
  })
}

test "jobs give up sharing to be on time" with scenarios {
  lines = [
    big_worker,
    "worker other memory=8GiB",
    "{short_source},due=14s",
    "job x source=a,h264=1M",
    "job y source=a,h264=2M",
  ]
  with_tool(() => {
    outcome = run_lines(lines)
    expect outcome.exit_code == 0 and outcome.stdout.ends_with("""
      Estimated saving: 0 steps, 0h00m00s of CPU time (0.0%)
      All done at:      0h00m14s

      """)
  })
}

test "a tree is cut across workers to meet a due time" with scenarios {
  input = """
    worker fast memory=8GiB,cores=4
    worker slow memory=8GiB,cores=2
    source a size=1000x1000,fps=25,seconds=1000,due=26m
    job x source=a,denoise=3,av1=3M
    job y source=a,denoise=3,h264=3M
    job z source=a,denoise=3,h264=6M
    """
  stdout = """
    worker fast (8,192 MiB, 4 cores)
      batch 1: 255 MiB, 1h32m30s of CPU time, ends at 0h23m08s
        decode a
        denoise=3
        av1=3000k => x

    worker slow (8,192 MiB, 2 cores)
      batch 1: 271 MiB, 0h42m30s of CPU time, ends at 0h21m15s
        decode a
        denoise=3
        ├─ h264=3000k => y
        └─ h264=6000k => z

    Without sharing:  9 steps, 2h24m10s of CPU time
    With this plan:   7 steps, 2h15m00s of CPU time
    Estimated saving: 2 steps, 0h09m10s of CPU time (6.3%)
    All done at:      0h23m08s

    """
  with_tool(() => {
    expect run_command("", input: input) == CommandResult { stdout }
  })
}

test "an urgent preview is cut from its film, whose other jobs still share" with scenarios {
  input = """
    worker w memory=8GiB
    source a size=1000x1000,fps=25,seconds=1000,due=5h
    job tv source=a,denoise=3,h265=15M
    job archive source=a,denoise=3,av1=9M
    job preview source=a,denoise=3,due=15m,scale=500x500,h264=1M
    """
  stdout = """
    worker w (8,192 MiB, 1 core)
      batch 1: 127 MiB, 0h14m35s of CPU time, ends at 0h14m35s
        decode a
        denoise=3
        scale=500x500
        h264=1000k => preview
      batch 2: 386 MiB, 2h22m30s of CPU time, ends at 2h37m05s
        decode a
        denoise=3
        ├─ h265=15000k => tv
        └─ av1=9000k => archive

    Without sharing:  10 steps, 2h46m15s of CPU time
    With this plan:   8 steps, 2h37m05s of CPU time
    Estimated saving: 2 steps, 0h09m10s of CPU time (5.5%)
    All done at:      2h37m05s

    """
  with_tool(() => {
    expect run_command("", input: input) == CommandResult { stdout }
  })
}

test "the longest work and due times can be planned together" with scenarios {
  lines = [
    "worker one memory=8TiB",
    "worker many memory=8TiB,cores=65536",
    "source a size=65536x65536,fps=1000000,seconds=1000000000,due=1000000h",
    "job x source=a,av1=1M",
    "job y source=a,av1=2M,due=1s",
  ]
  with_tool(() => {
    outcome = run_lines(lines)
    expect outcome.exit_code == 4 and outcome.stdout.ends_with("""
      Late: job x, due at 1000000h00m00s, ready at 7318186666h40m00s
      Late: job y, due at 0h00m01s, ready at 7318186666h40m00s

      """)
  })
}

test "the trade's frame rates are printed as they're written" with scenarios {
  input = """
    worker w memory=8GiB
    source film size=1080p,fps=60,seconds=600
    job tv source=film,fps=29.97,h264=6M
    job cinema source=film,fps=23.976,h264=6M
    job sport source=film,fps=59.94,h264=8M
    """
  stdout = """
    worker w (8,192 MiB)
      batch 1: 712 MiB, 1h40m40s of CPU time
        decode film
        ├─ fps=29.97
        │  h264=6000k => tv
        ├─ fps=23.976
        │  h264=6000k => cinema
        └─ fps=59.94
           h264=8000k => sport

    Without sharing:  9 steps, 1h45m39s of CPU time
    With this plan:   7 steps, 1h40m40s of CPU time
    Estimated saving: 2 steps, 0h04m58s of CPU time (4.7%)

    """
  with_tool(() => {
    expect run_command("", input: input) == CommandResult { stdout }
  })
}

test "a rate is printed one way, however a job or its preset wrote it" with scenarios {
  input = """
    worker w memory=8GiB
    source film size=1080p,fps=60,seconds=600
    preset us scale=720p,fps=5994/200
    job a source=film,scale=720p,fps=29.970,h264=3M
    job b source=film,scale=720p,fps=2997/100,h264=3M
    job c source=film,preset=us,h265=2M
    """
  stdout = """
    worker w (8,192 MiB)
      batch 1: 329 MiB, 0h50m57s of CPU time
        decode film
        scale=1280x720
        fps=29.97
        ├─ h264=3000k => a => b
        └─ h265=2000k => c

    Without sharing:  12 steps, 1h15m33s of CPU time
    With this plan:   5 steps, 0h50m57s of CPU time
    Estimated saving: 7 steps, 0h24m35s of CPU time (32.5%)

    """
  with_tool(() => {
    expect run_command("", input: input) == CommandResult { stdout }
  })
}

test "a whole rate has no point and no commas" with scenarios {
  input = """
    worker w memory=8GiB
    source film size=1080p,fps=60,seconds=600
    job a source=film,fps=film
    job b source=film,fps=24.000
    job c source=film,fps=48/2
    job d source=film,fps=pal
    job e source=film,fps=100.0
    job f source=film,fps=1000000
    """
  stdout = """
    worker w (8,192 MiB)
      batch 1: 152 MiB, 345h43m03s of CPU time
        decode film
        ├─ fps=24 => a => b => c
        ├─ fps=25 => d
        ├─ fps=100 => e
        └─ fps=1000000 => f

    Without sharing:  12 steps, 345h57m58s of CPU time
    With this plan:   5 steps, 345h43m03s of CPU time
    Estimated saving: 7 steps, 0h14m55s of CPU time (0.0%)

    """
  with_tool(() => {
    expect run_command("", input: input) == CommandResult { stdout }
  })
}

test "a rate's zeros are printed just where they count" with scenarios {
  input = """
    worker w memory=8GiB
    source film size=1080p,fps=60,seconds=600
    job a source=film,fps=1/2
    job b source=film,fps=1/8
    job c source=film,fps=1/20
    job d source=film,fps=1/1000
    job e source=film,fps=010.050
    job f source=film,fps=999999.999
    """
  stdout = """
    worker w (8,192 MiB)
      batch 1: 196 MiB, 345h44m42s of CPU time
        decode film
        ├─ fps=0.5 => a
        ├─ fps=0.125 => b
        ├─ fps=0.05 => c
        ├─ fps=0.001 => d
        ├─ fps=10.05 => e
        └─ fps=999999.999 => f

    Without sharing:  12 steps, 345h57m09s of CPU time
    With this plan:   7 steps, 345h44m42s of CPU time
    Estimated saving: 5 steps, 0h12m26s of CPU time (0.0%)

    """
  with_tool(() => {
    expect run_command("", input: input) == CommandResult { stdout }
  })
}

test "an unknown option that looks like a rate is printed as written" with scenarios {
  input = """
    worker w memory=8GiB
    source film size=1080p,fps=60,seconds=600
    job trial source=film,fps=25/2,FPS=2997/100,h264=1M
    job plain source=film,fps=12.50,h264=1M
    """
  stdout = """
    worker w (8,192 MiB)
      batch 1: 652 MiB, 1h05m56s of CPU time
        decode film
        fps=12.5
        FPS=2997/100 (unknown option)
        h264=1000k => trial
      batch 2: 280 MiB, 0h14m06s of CPU time
        decode film
        fps=12.5
        h264=1000k => plain

    Without sharing:  7 steps, 1h20m02s of CPU time
    With this plan:   7 steps, 1h20m02s of CPU time
    Estimated saving: 0 steps, 0h00m00s of CPU time (0.0%)

    """
  stderr = "stepplan: warning: job trial shares no steps, since FPS=2997/100 is an unknown option\n"
  with_tool(() => {
    expect run_command("", input: input) == CommandResult { stdout, stderr }
  })
}

test "a timed plan prints short decimals too" with scenarios {
  input = """
    worker w memory=8GiB,cores=4
    source film size=1080p,fps=60,seconds=600,due=1m
    job web source=film,scale=720p,fps=2997/125,h264=3M
    """
  stdout = """
    worker w (8,192 MiB, 4 cores)
      batch 1: 207 MiB, 0h15m36s of CPU time, ends at 0h03m55s
        decode film
        scale=1280x720
        fps=23.976
        h264=3000k => web

    Without sharing:  4 steps, 0h15m36s of CPU time
    With this plan:   4 steps, 0h15m36s of CPU time
    Estimated saving: 0 steps, 0h00m00s of CPU time (0.0%)
    All done at:      0h03m55s
    Late: job web, due at 0h01m00s, ready at 0h03m55s

    """
  with_tool(() => {
    expect run_command("", input: input) == CommandResult { exit_code: 4, stdout }
  })
}

test "a message quotes a rate as it was written" with scenarios {
  lines = [
    "worker w memory=8GiB",
    "source film size=1080p,fps=60,seconds=600",
    "job a source=film,fps=2997/100x,h264=3M",
  ]
  expected = "a frame rate such as 24, 29.97 or 30000/1001, up to 1000000"
  with_tool(() => {
    expect run_lines(lines) == refusal("line 3: fps=2997/100x: expected {expected}")
  })
}

test "a job or a source can't be named like the plan's arrow" with scenarios {
  with_tool(() => {
    expect run_lines([
      worker_w,
      hour_film,
      "job => source=film,h264=3M",
      "job y source=film,h264=3M",
    ]) == refusal("line 3: =>: a job's name can't be the plan's arrow")
    expect run_lines([worker_w, "source => size=1080p,fps=24,seconds=3600"])
      == refusal("line 2: =>: a source's name can't be the plan's arrow")
  })
}

test "a name can have an arrow in it" with scenarios {
  stdout = """
    worker w (8,192 MiB)
      batch 1: 258 MiB, 2h05m24s of CPU time
        decode film
        h264=3000k => 4k=>hd

    Without sharing:  2 steps, 2h05m24s of CPU time
    With this plan:   2 steps, 2h05m24s of CPU time
    Estimated saving: 0 steps, 0h00m00s of CPU time (0.0%)

    """
  with_tool(() => {
    expect run_lines([worker_w, hour_film, "job 4k=>hd source=film,h264=3M"])
      == CommandResult { stdout }
  })
}

// The marks that a plan is drawn with, and their parts.
const marks: List<Text> = ["=>", "=", ">", "├─", "└─", "│", "decode", "4k"]

type Mark = Int where 0 <= it < 8
data MarkedName { first: Mark, second: Mark? }

fn MarkedName.spelled(self) -> Text { marks[@first] + (@second.map(at => marks[at]) else "") }

test "each arrow in a plan is followed by one output's name" (
  source_name: MarkedName,
  job_name: MarkedName,
) with scenarios {
  source = source_name.spelled()
  job = job_name.spelled()
  input = """
    {worker_w}
    source {source} size=1080p,fps=24,seconds=60
    job {job} source={source}
    job y source={source},h264=3M
    """
  with_tool(() => {
    outcome = run_command("", input: input)
    if outcome.exit_code != 0 {
      expect source == "=>" or job == "=>"
      return
    }

    words = outcome.stdout.words().list()
    outputs = List<Size>.filled_by(words.size, at => at).filter(at => words[at] == "=>")
    expect outputs.map(at => "{words[at + 1]}") == [job, "y"]
  })
}

test "an output that an urgent job needs isn't encoded again for another" with scenarios {
  input = """
    worker w memory=8GiB
    source film size=1080p,fps=24,seconds=3600
    job premiere source=film,av1=3M,due=12h
    job archive source=film,av1=3000k
    job web source=film,h264=3M
    """
  stdout = """
    worker w (8,192 MiB, 1 core)
      batch 1: 436 MiB, 10h03m10s of CPU time, ends at 10h03m11s
        decode film
        av1=3000k => premiere => archive
      batch 2: 258 MiB, 2h05m24s of CPU time, ends at 12h08m35s
        decode film
        h264=3000k => web

    Without sharing:  6 steps, 22h11m44s of CPU time
    With this plan:   4 steps, 12h08m34s of CPU time
    Estimated saving: 2 steps, 10h03m10s of CPU time (45.2%)
    All done at:      12h08m35s

    """
  with_tool(() => {
    expect run_command("", input: input) == CommandResult { stdout }
  })
}

test "an output is taken from an earlier batch that makes it on the way to another" with scenarios {
  input = """
    worker w memory=8GiB
    source film size=1080p,fps=24,seconds=3600
    job premiere source=film,denoise=3,av1=3M,due=12h
    job master source=film,denoise=3
    job web source=film,h264=3M
    """
  stdout = """
    worker w (8,192 MiB, 1 core)
      batch 1: 476 MiB, 11h02m53s of CPU time, ends at 11h02m54s
        decode film
        denoise=3 => master
        av1=3000k => premiere
      batch 2: 258 MiB, 2h05m24s of CPU time, ends at 13h08m18s
        decode film
        h264=3000k => web

    Without sharing:  7 steps, 14h13m59s of CPU time
    With this plan:   5 steps, 13h08m17s of CPU time
    Estimated saving: 2 steps, 1h05m41s of CPU time (7.6%)
    All done at:      13h08m18s

    """
  with_tool(() => {
    expect run_command("", input: input) == CommandResult { stdout }
  })
}

test "equal jobs with an unknown option each get their own output" with scenarios {
  input = """
    worker w memory=8GiB
    source film size=1080p,fps=24,seconds=3600
    job trial source=film,grain=8,h264=3M,due=1h
    job again source=film,grain=8,h264=3M
    """
  stdout = """
    worker w (8,192 MiB, 1 core)
      batch 1: 630 MiB, 12h02m36s of CPU time, ends at 12h02m37s
        decode film
        grain=8 (unknown option)
        h264=3000k => trial
      batch 2: 630 MiB, 12h02m36s of CPU time, ends at 24h05m13s
        decode film
        grain=8 (unknown option)
        h264=3000k => again

    Without sharing:  6 steps, 24h05m12s of CPU time
    With this plan:   6 steps, 24h05m12s of CPU time
    Estimated saving: 0 steps, 0h00m00s of CPU time (0.0%)
    All done at:      24h05m13s
    Late: job trial, due at 1h00m00s, ready at 12h02m37s

    """
  stderr = """
    stepplan: warning: job trial shares no steps, since grain=8 is an unknown option
    stepplan: warning: job again shares no steps, since grain=8 is an unknown option

    """
  with_tool(() => {
    expect run_command("", input: input) == CommandResult { exit_code: 4, stdout, stderr }
  })
}

test "a long job gives way to two short ones" with scenarios {
  input = """
    worker w memory=8GiB
    source film size=1080p,fps=24,seconds=900
    source a size=1080p,fps=24,seconds=600
    source b size=1080p,fps=24,seconds=600
    job long source=film,h264=3M,due=32m
    job news source=a,h264=3M,due=33m
    job sport source=b,h264=3M,due=45m
    """
  stdout = """
    worker w (8,192 MiB, 1 core)
      batch 1: 258 MiB, 0h20m54s of CPU time, ends at 0h20m55s
        decode a
        h264=3000k => news
      batch 2: 258 MiB, 0h20m54s of CPU time, ends at 0h41m49s
        decode b
        h264=3000k => sport
      batch 3: 258 MiB, 0h31m21s of CPU time, ends at 1h13m10s
        decode film
        h264=3000k => long

    Without sharing:  6 steps, 1h13m09s of CPU time
    With this plan:   6 steps, 1h13m09s of CPU time
    Estimated saving: 0 steps, 0h00m00s of CPU time (0.0%)
    All done at:      1h13m10s
    Late: job long, due at 0h32m00s, ready at 1h13m10s

    """
  with_tool(() => {
    expect run_command("", input: input) == CommandResult { exit_code: 4, stdout }
  })
}

test "a long job keeps its place if giving way would only make the worst lateness greater"
    with scenarios {
  input = """
    worker w memory=8GiB
    source film size=1080p,fps=24,seconds=900
    source a size=1080p,fps=24,seconds=600
    source b size=1080p,fps=24,seconds=600
    job long source=film,h264=3M,due=32m
    job news source=a,h264=3M,due=33m
    """
  stdout = """
    worker w (8,192 MiB, 1 core)
      batch 1: 258 MiB, 0h31m21s of CPU time, ends at 0h31m22s
        decode film
        h264=3000k => long
      batch 2: 258 MiB, 0h20m54s of CPU time, ends at 0h52m16s
        decode a
        h264=3000k => news

    Without sharing:  4 steps, 0h52m15s of CPU time
    With this plan:   4 steps, 0h52m15s of CPU time
    Estimated saving: 0 steps, 0h00m00s of CPU time (0.0%)
    All done at:      0h52m16s
    Late: job news, due at 0h33m00s, ready at 0h52m16s

    """
  with_tool(() => {
    expect run_command("", input: input) == CommandResult { exit_code: 4, stdout }
  })
}
