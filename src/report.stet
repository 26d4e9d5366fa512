// The text of a plan: each worker's batches in the order that they run, and then the savings. A
// timed plan also says when its work ends.
import ./elapsed { Elapsed }
import ./estimate
import ./jobs { Worker }
import ./outline
import ./plan { Batch, Plan }

pub fn render(plan: Plan, workers: [Worker]) -> Text {
  var text = ""
  positions = List<Size>.filled_by(plan.batches.size, at => at)
  by_worker = positions.group_by(at => plan.batches[at].worker.name)
  for worker in workers {
    cores = if plan.is_timed { ", {core_count(worker)}" } else { "" }
    text.add("worker {worker.name} ({worker.memory_mib.with_commas()} MiB{cores})\n")
    if by_worker.get(worker.name) is some(own) {
      for earlier, at in own {
        end = if plan.is_timed { plan.ends[at] } else { none }
        add_batch(edit text, earlier + 1, plan.batches[at], end)
      }
    } else {
      text.add("  idle\n")
    }

    text.add("\n")
  }

  text.add(savings(plan.batches))
  if plan.is_timed { text.add(ending(plan)) }
  text
}

fn core_count(worker: Worker) -> Text { worker.cores().with_noun("core", "cores") }

fn add_batch(edit text: Text, number: Int, batch: Batch, end: Elapsed?) {
  cost = estimate.total(batch.tree)
  text.add("  batch {number}: {cost.memory_mib.with_commas()} MiB, {cpu_time(cost.cpu_ns)}")
  if end is some(time) { text.add(", ends at {end_time(time)}") }
  text.add("\n")
  for line in outline.draw(batch.tree) { text.add("    {line}\n") }
}

fn ending(plan: Plan) -> Text {
  last = plan.ends.map(end => end.seconds_rounded_up()).max() else return ""
  var text = "All done at:      {clock(last)}\n"
  for job in plan.late {
    text.add("Late: job {job.name}, due at {clock(job.due)}, ready at {end_time(job.ready)}\n")
  }

  text
}

// This counts the batches' own steps, so a step that two of them repeat is paid for twice.
fn savings(batches: [Batch]) -> Text {
  if batches.is_empty() { return "There are no jobs.\n" }

  steps_alone = batches.sum(batch => batch.tree.outputs.sum(output => 1 + output.job.steps.size))
  steps_planned = batches.sum(batch => batch.tree.nodes.size)
  alone = estimate.sum(batches.map(batch => estimate.total_unshared(batch.tree))).cpu_ns
  planned = estimate.sum(batches.map(batch => estimate.total(batch.tree))).cpu_ns
  permille = (alone - planned) * 1000 / alone

  "Without sharing:  {work(steps_alone, alone)}\n"
    + "With this plan:   {work(steps_planned, planned)}\n"
    + "Estimated saving: {work(steps_alone - steps_planned, alone - planned)}"
    + " ({permille / 10}.{permille % 10}%)\n"
}

fn work(steps: Int, cpu_ns: i128) -> Text {
  "{steps.with_noun("step", "steps")}, {cpu_time(cpu_ns)}"
}

// This rounds down to a second.
fn cpu_time(cpu_ns: i128) -> Text { "{clock(cpu_ns / 1_000_000_000)} of CPU time" }

fn end_time(end: Elapsed) -> Text { clock(end.seconds_rounded_up()) }

fn clock(seconds: i128) -> Text {
  past_hour = Int(seconds % 3600)
  "{seconds / 3600}h{(past_hour / 60).zero_pad(2)}m{(past_hour % 60).zero_pad(2)}s"
}
