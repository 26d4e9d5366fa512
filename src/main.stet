// stepplan [FILE]
//
// Reads video conversion jobs, and prints a plan that shares their common steps.
import cli
import io
import ./jobs { Job }
import ./manifest { Manifest }
import ./plan { Plan }
import ./report

// Plans shared steps for the video conversion jobs in FILE, or in standard input.
data Arguments { file: cli.FileOrDash? }

Arguments is cli.Cli { file as "FILE" }

// Whatever fails with one of these has already told the user why.
table Failure | exit_code: u8 {
  bad_input   | 1
  unreadable  | 2
  output_lost | 3
  late        | 4
}

fn tell(message: Str) { io.print_error("stepplan: {message}") }

// Reports every bad line before it fails.
fn read_manifest(file: cli.FileOrDash?) -> Manifest {
  // Part of the input is never passed off as all of it.
  claim if succeeds {
    io.Reader.each_line returned _ and Manifest.add_line never failed
  }

  var declared = Manifest(), line_number = 0, is_valid = true
  io.reader_or_stdin(file?.path()).each_line(line => {
    line_number += 1
    declared.add_line(line) catch mistake {
      tell("line {line_number}: {mistake.message}")
      is_valid = false
    }
  }) catch e {
    tell("{e}")
    fail Failure.unreadable
  }

  if not is_valid { fail Failure.bad_input }
  declared
}

fn warn_of_unknown_options(job: Job) {
  for step in job.steps {
    if step is :unknown(option, _) {
      tell("warning: job {job.name} shares no steps, since {option} is an unknown option")
    }
  }
}

fn run(arguments: Arguments) {
  declared = read_manifest(arguments.file)
  requests = declared.jobs.values()
  workers = declared.workers.values()
  for job in requests { warn_of_unknown_options(job) }

  planned = Plan(requests, workers, declared.is_timed()) catch e {
    tell("job {e.job} needs {e.memory_mib.with_commas()} MiB, and no worker has that much")
    fail Failure.bad_input
  }

  io.with_stdout(add => add(report.render(planned, workers))) catch e {
    tell("the output is incomplete: {e}")
    fail Failure.output_lost
  }

  if not planned.late.is_empty() { fail Failure.late }
}

fn main() -> u8 {
  arguments = cli.read<Arguments>("stepplan") catch e { return cli.report(e) }
  run(arguments) catch failure { return failure.exit_code }
  0
}
