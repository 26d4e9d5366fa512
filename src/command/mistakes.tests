// Input that gets a reason, and no plan.
import server/scenarios { CommandResult, run_command }
import ./runner { big_worker, example, hour_film, refusal, run_lines, short_source, with_tool }

test "every bad line is reported, and there's no plan" with scenarios {
  stderr = """
    stepplan: line 6: denoise=3x: expected a strength from 1 to 10
    stepplan: line 8: x is already declared

    """
  with_tool(() => {
    expect run_command("", input: "{example}\njob z source=a,denoise=3x\n\njob x source=a")
      == CommandResult { exit_code: 1, stderr }
  })
}

test "a job can't take another's name, even after a bad line" with scenarios {
  input = """
    worker w memory=8GiB
    source film size=1080p,fps=24,seconds=600
    job a source=film,denoise=11
    job b source=film,h264=3M
    job b source=film,h264=6M
    """
  stderr = """
    stepplan: line 3: denoise=11: expected a strength from 1 to 10
    stepplan: line 5: b is already declared

    """
  with_tool(() => {
    expect run_command("", input: input) == CommandResult { exit_code: 1, stderr }
  })
}

test "there's no plan if a job fits on no worker" with scenarios {
  stderr = "stepplan: job x needs 280 MiB, and no worker has that much\n"
  with_tool(() => {
    expect run_command("", input: example.replace("1GiB", "279MiB"))
      == CommandResult { exit_code: 1, stderr }
  })
}

test "there's no plan if a comma may have cut a number short" with scenarios {
  written = each("h264=3,000kbps", "fps=29,97fps", "fps=24,2pass")
  refused = refusal("line 3: {written}: a number can't have a comma")
  with_tool(() => {
    expect run_lines([big_worker, short_source, "job j source=a,{written}"]) == refused
    expect run_lines([big_worker, short_source, "preset p {written}", "job j source=a,h264=3M"])
      == refused
  })
}

test "there's no plan if a comma may have cut largest short" with scenarios {
  with_tool(() => {
    expect run_lines([big_worker, short_source, "job j source=a,pad=4k,largest=3840x21,60p"])
      == refusal("line 3: largest=3840x21,60p: a number can't have a comma")
  })
}

test "there's no plan if a due time has no unit" with scenarios {
  message = "line 3: due=90: expected a time such as 36h, 90m or 1h30m5s, from 1s to 1000000h"
  with_tool(() => {
    expect run_lines([big_worker, short_source, "job j source=a,h264=3M,due=90"])
      == refusal(message)
  })
}

test "a message quotes a rate as it was written" with scenarios {
  lines = [
    "worker w memory=8GiB",
    "source film size=1080p,fps=60,seconds=600",
    "job a source=film,fps=2997/100x,h264=3M",
  ]
  expected = "a frame rate such as 24, 29.97 or 30000/1001, up to 1000000"
  with_tool(() => {
    expect run_lines(lines) == refusal("line 3: fps=2997/100x: expected {expected}")
  })
}

test "there's no plan if a source's or a preset's name has a comma" with scenarios {
  (kind, lines) = each(
    ("source", "source a,b size=4k,fps=24,seconds=60\njob j source=a,b,h264=3M"),
    ("preset", "preset a,b scale=4k\npreset a scale=720p\njob j source=a,preset=a,b"),
  )
  with_tool(() => {
    expect run_lines([big_worker, short_source, lines])
      == refusal("line 3: a,b: a {kind}'s name can't have a comma")
  })
}

test "a job or a source can't be named like the plan's arrow" with scenarios {
  with_tool(() => {
    expect run_lines([
      big_worker,
      hour_film,
      "job => source=film,h264=3M",
      "job y source=film,h264=3M",
    ]) == refusal("line 3: =>: a job's name can't be the plan's arrow")
    expect run_lines([big_worker, "source => size=1080p,fps=24,seconds=3600"])
      == refusal("line 2: =>: a source's name can't be the plan's arrow")
  })
}
