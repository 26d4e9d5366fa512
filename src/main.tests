// Arguments, files and streams. The command's other tests are in command/, by subject.
import server/scenarios { CommandResult, run_command, start_command }
import ./command/runner { example, with_tool }
import ./fixtures { Request, declarations, jobs_of, workers_of }

test "a plan is made from a file or from standard input" with scenarios {
  stdout = """
    worker w (1,024 MiB)
      batch 1: 280 MiB, 0h03m33s of CPU time
        decode a
        fps=24
        h264=1000k => x => y

    Without sharing:  6 steps, 0h07m07s of CPU time
    With this plan:   3 steps, 0h03m33s of CPU time
    Estimated saving: 3 steps, 0h03m33s of CPU time (50.0%)

    """
  with_tool(() => {
    expect run_command("in") == CommandResult { stdout }
    expect run_command("", input: example) == CommandResult { stdout }
    expect run_command("-", input: example.replace("\n", "\r\n")) == CommandResult { stdout }
  })
}

test "a file can have comments, blank lines, CR LF and no last line end" with scenarios {
  input = """
    # Tonight
    worker w memory=2GB

    source tape size=720x576,fps=pal,seconds=1800
    preset clean deinterlace,denoise=5
    job master source=tape,preset=clean
    job tv source=tape,preset=clean,crop=704x576,hevc=1234567
    """
  stdout = """
    worker w (1,907 MiB)
      batch 1: 147 MiB, 0h44m34s of CPU time
        decode tape
        deinterlace
        denoise=5 => master
        crop=704x576
        h265=1234567 => tv

    Without sharing:  8 steps, 0h52m21s of CPU time
    With this plan:   5 steps, 0h44m34s of CPU time
    Estimated saving: 3 steps, 0h07m46s of CPU time (14.8%)

    """
  with_tool(() => {
    scenarios.write_file("tonight.jobs", input.replace("\n", "\r\n"))
    expect run_command("tonight.jobs") == CommandResult { stdout }
  })
}

test "every job and worker in the input reaches the plan" (requests: List<Request>) with scenarios {
  workers = workers_of([300, 1_000_000, 700])
  option_strings = requests.map(request => request.options()) + ["source=b"]

  var input = "{declarations}\n"
  for at, text in option_strings { input.add("job j{at} {text}\n") }
  for worker in workers {
    input.add("worker {worker.name} memory={worker.memory_mib}MiB\n")
  }

  expected = report.render(Plan(jobs_of(option_strings), workers), workers)
  with_tool(() => {
    outcome = run_command("", input: input)
    expect outcome.exit_code == 0 and outcome.stdout == expected
  })
}

test "a missing file or a wrong flag exits with 2" with scenarios {
  stderr = "stepplan: \"missing.jobs\": no such file or folder\n"
  with_tool(() => {
    expect run_command("missing.jobs") == CommandResult { exit_code: 2, stderr }
    expect run_command("--fast").exit_code == 2
    expect run_command("--help").stdout.contains("usage")
  })
}

test "a reader that goes away ends the tool with 141" with scenarios {
  with_tool(() => {
    process = start_command("in")
    process.close_output()
    expect process.wait_for_exit(1m) == 141
  })
}

test "damaged input gets a plan or a reason" (position: u16, new_byte: u8?) with scenarios {
  var input = copy example.bytes
  index = Int(position) % input.size
  if new_byte is some(byte) { input[index] = byte } else { input.truncate(index) }

  with_tool(() => {
    scenarios.write_file("damaged", input)
    outcome = run_command("damaged")
    if outcome.stdout.is_empty() {
      expect outcome.exit_code == 1 and outcome.stderr.starts_with("stepplan: ")
    } else {
      expect outcome.exit_code == 0
    }
  })
}
