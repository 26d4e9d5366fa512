// The text of a plan: each worker's batches in the order that they run, and then the savings.
import ./estimate
import ./jobs { Worker }
import ./outline
import ./plan { Batch, Plan }

pub fn render(plan: Plan, workers: [Worker]) -> Text {
  var text = ""
  by_worker = plan.batches.group_by(batch => batch.worker.name)
  for worker in workers {
    text.add("worker {worker.name} ({worker.memory_mib.with_commas()} MiB)\n")
    if by_worker.get(worker.name) is some(batches) {
      for at, batch in batches { add_batch(edit text, at + 1, batch) }
    } else {
      text.add("  idle\n")
    }

    text.add("\n")
  }

  text + savings(plan.batches)
}

fn add_batch(edit text: Text, number: Int, batch: Batch) {
  cost = estimate.total(batch.tree)
  text.add("  batch {number}: {cost.memory_mib.with_commas()} MiB, {cpu_time(cost.cpu_ns)}\n")
  for line in outline.draw(batch.tree) { text.add("    {line}\n") }
}

// This counts the batches' own steps, so a step that two of them repeat is paid for twice.
fn savings(batches: [Batch]) -> Text {
  if batches.is_empty() { return "There are no jobs.\n" }

  steps_alone = batches.sum(batch => batch.tree.outputs.sum(output => 1 + output.job.steps.size))
  steps_planned = batches.sum(batch => batch.tree.nodes.size)
  alone = estimate.sum(batches.map(batch => estimate.total_unshared(batch.tree))).cpu_ns
  planned = estimate.sum(batches.map(batch => estimate.total(batch.tree))).cpu_ns
  permille = (alone - planned) * 1000 / alone

  "Without sharing:  {work(steps_alone, alone)}\n"
    + "With this plan:   {work(steps_planned, planned)}\n"
    + "Estimated saving: {work(steps_alone - steps_planned, alone - planned)}"
    + " ({permille / 10}.{permille % 10}%)\n"
}

fn work(steps: Int, cpu_ns: i128) -> Text {
  "{steps.with_noun("step", "steps")}, {cpu_time(cpu_ns)}"
}

// This rounds down to a second.
fn cpu_time(cpu_ns: i128) -> Text {
  seconds = cpu_ns / 1_000_000_000
  past_hour = Int(seconds % 3600)
  "{seconds / 3600}h{(past_hour / 60).zero_pad(2)}m{(past_hour % 60).zero_pad(2)}s of CPU time"
}
