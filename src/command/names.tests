// How names are printed in a plan.
import server/scenarios { CommandResult, run_command }
import ./runner { big_worker, hour_film, run_lines, with_tool }

const name_pieces: List<Text> = ["a", "Z", "7", ".", "/", "_", "#", ";", "=", "%", "É", "映"]

// The marks that a plan is drawn with, and their parts.
const marks: List<Text> = ["=>", "=", ">", "├─", "└─", "│", "decode", "4k"]

type Mark = Int where 0 <= it < 8
data MarkedName { first: Mark, second: Mark? }

fn MarkedName.spelled(self) -> Text { marks[@first] + (@second.map(at => marks[at]) else "") }

test "names and unknown options are printed as they were written" (picks: List<u8>) with scenarios {
  name = "N" + picks.map(pick => name_pieces[Int(pick) % name_pieces.size]).join("")
  input = """
    worker w{name} memory=1GiB
    \tsource s{name}\tsize=1080p,fps=24,seconds=100
    preset p{name} u{name}
      job  j{name}  source=s{name},preset=p{name},v{name}
    """
  stdout_start = """
    worker w{name} (1,024 MiB)
      batch 1: 808 MiB, 0h33m20s of CPU time
        decode s{name}
        u{name} (unknown option)
        v{name} (unknown option) => j{name}

    """
  stderr = """
    stepplan: warning: job j{name} shares no steps, since u{name} is an unknown option
    stepplan: warning: job j{name} shares no steps, since v{name} is an unknown option

    """
  with_tool(() => {
    outcome = run_command("", input: input)
    expect outcome.exit_code == 0 and outcome.stderr == stderr
    expect outcome.stdout.starts_with(stdout_start)
  })
}

test "a name can have an arrow in it" with scenarios {
  stdout = """
    worker big (8,192 MiB)
      batch 1: 258 MiB, 2h05m24s of CPU time
        decode film
        h264=3000k => 4k=>hd

    Without sharing:  2 steps, 2h05m24s of CPU time
    With this plan:   2 steps, 2h05m24s of CPU time
    Estimated saving: 0 steps, 0h00m00s of CPU time (0.0%)

    """
  with_tool(() => {
    expect run_lines([big_worker, hour_film, "job 4k=>hd source=film,h264=3M"])
      == CommandResult { stdout }
  })
}

test "each arrow in a plan is followed by one output's name" (
  source_name: MarkedName,
  job_name: MarkedName,
) with scenarios {
  source = source_name.spelled()
  job = job_name.spelled()
  input = """
    {big_worker}
    source {source} size=1080p,fps=24,seconds=60
    job {job} source={source}
    job y source={source},h264=3M
    """
  with_tool(() => {
    outcome = run_command("", input: input)
    if outcome.exit_code != 0 {
      expect source == "=>" or job == "=>"
      return
    }

    words = outcome.stdout.words().list()
    outputs = List<Size>.filled_by(words.size, at => at).filter(at => words[at] == "=>")
    expect outputs.map(at => "{words[at + 1]}") == [job, "y"]
  })
}
