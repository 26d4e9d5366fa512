// Runs the real main on a simulated machine. The tests beside this file each take one subject.
import server/scenarios { CommandResult, run_command }
import ../main

pub const big_worker = "worker big memory=8GiB"
pub const small_worker = "worker small memory=256MiB"
pub const short_source = "source a size=360p,fps=24,seconds=60"
pub const hour_film = "source film size=1080p,fps=24,seconds=3600"

// The machine has this in the file named "in".
pub const example = """
  worker w memory=1GiB
  source a size=1080p,fps=24,seconds=100
  preset p fps=24.0,h264=1M
  job x source=a,preset=p
  job y fps=48/2,avc=1000k,source=a
  """

pub fn with_tool(scene: fn()) {
  scenarios.run(main.main, autostart: false, files: [("in", example)], scene)
}

pub fn run_lines(lines: [Str]) -> CommandResult { run_command("", input: lines.join("\n") + "\n") }

pub fn refusal(message: Str) -> CommandResult {
  CommandResult { exit_code: 1, stderr: "stepplan: {message}\n" }
}
