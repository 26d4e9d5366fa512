// A slow, plain model of timed plans, from "Due times" in README.md and the rules in NOTES.md. It
// takes a tree's estimates and the untimed batches from the planner, and shares nothing else.
import ./estimate { Cost }
import ./jobs { Job, Worker }
import ./plan { Plan }
import ./tree { Tree }

// A batch, with its jobs and its worker given by their positions.
pub data Run { worker: Size, jobs: List<Size> }

pub data Model { jobs: List<Job>, workers: List<Worker> }

// Times are whole numbers of ticks, so each worker's cores have to divide this.
pub const ticks_per_ns = 12

pub fn Model.runs_of(self, plan: Plan) -> List<Run> {
  plan.batches.map(batch => Run {
    worker: @workers.find(batch.worker) else panic("the worker was given"),
    jobs: batch.tree.outputs.map(output => @jobs.find(output.job) else panic("the job was given")),
  })
}

pub fn Model.cost_of(self, jobs: [Size]) -> Cost {
  estimate.total(Tree.of(jobs.map(job => @jobs[job])))
}

// The tick at which each job is ready.
pub fn Model.ready(self, runs: [Run]) -> List<Int> {
  var clocks = List.filled(@workers.size, 0), ticks = List.filled(@jobs.size, 0)
  for run in runs {
    cores = @workers[run.worker].stated_cores else 1
    clocks[run.worker] += Int(@cost_of(run.jobs).cpu_ns) * ticks_per_ns / cores
    for job in run.jobs { ticks[job] = clocks[run.worker] }
  }

  ticks
}

// The ticks by which each job is late, which is 0 if it isn't.
pub fn Model.lateness(self, runs: [Run]) -> List<Int> {
  ticks = @ready(runs)
  List.filled_by(@jobs.size, job => {
    due = @jobs[job].due else return 0
    max(ticks[job] - due * 1_000_000_000 * ticks_per_ns, 0)
  })
}

// How many jobs are late, and the worst lateness.
pub fn Model.score(self, runs: [Run]) -> (Int, Int) {
  late = @lateness(runs).filter(ticks => ticks > 0)
  (late.size, late.max() else 0)
}

// The batches of a plan that isn't timed, placed by step 1 of "Due times".
pub fn Model.first_plan(self) -> List<Run> {
  @place(@runs_of(Plan(@jobs, @workers)).map(run => run.jobs))
}

pub fn Model.placed_alone(self) -> List<Run> {
  @place(List<List<Size>>.filled_by(@jobs.size, job => [job]))
}

fn Model.place(self, batches: [List<Size>]) -> List<Run> {
  in_order = batches.sorted_by(jobs => {
    due = jobs.filter_map(job => @jobs[job].due).min()
    (due is none, due else 1, -@cost_of(jobs).cpu_ns, jobs.min() else 0)
  })

  var runs = List<Run>()
  for jobs in in_order {
    able = List<Size>
      .filled_by(@workers.size, at => at)
      .filter(at => @workers[at].memory_mib >= @cost_of(jobs).memory_mib)
    worker = able.min_by(at => {
      (@ready(runs + [Run { worker: at, jobs }])[jobs[0]], @workers[at].memory_mib, at)
    }) else panic("every batch fits somewhere")

    runs.push(Run { worker, jobs })
  }

  runs
}

// The fewest jobs that are late in any order on the first worker, if each runs alone. For each set
// of jobs that could run first, this tries each as the last of them.
pub fn Model.fewest_late_in_any_order(self) -> Int {
  cores = @workers[0].stated_cores else 1
  times = @jobs.map(job => estimate.total(Tree.of([job])).cpu_ns)
  var fewest: List<Int> = [0]
  for set in 1..(1 << @jobs.size) {
    members = List<Size>.filled_by(@jobs.size, job => job).filter(job => (set >> job) % 2 == 1)
    end = members.sum(job => times[job])
    counts = members.map(last => {
      is_late = @jobs[last].due is some(due) and end > due * 1_000_000_000 * cores
      fewest[set - (1 << last)] + if is_late { 1 } else { 0 }
    })

    fewest.push(counts.min() else panic("the set has a job"))
  }

  fewest[fewest.size - 1]
}

pub fn Model.repeat_a_step(self, a: Run, b: Run) -> Bool {
  @cost_of(a.jobs + b.jobs).cpu_ns < @cost_of(a.jobs).cpu_ns + @cost_of(b.jobs).cpu_ns
}

// Joins two runs in the host's place, and leaves the guest's empty.
pub fn joined(take runs: List<Run>, host: Size, guest: Size) -> List<Run> {
  moved = replace(edit runs[guest].jobs, [])
  runs[host].jobs.append(moved)
  runs
}

// Whether that keeps within the worker's memory, makes no job late and makes no late one later.
pub fn Model.is_harmless(self, runs: [Run], host: Size, guest: Size) -> Bool {
  changed = joined(runs, host, guest)
  if @cost_of(changed[host].jobs).memory_mib > @workers[runs[host].worker].memory_mib {
    return false
  }

  before = @lateness(runs)
  for job, ticks in @lateness(changed) {
    if ticks > before[job] { return false }
  }

  true
}

pub fn Model.has_no_harmless_join(self, runs: [Run]) -> Bool {
  for host in 0..runs.size {
    for guest in 0..runs.size {
      if host == guest or not @repeat_a_step(runs[host], runs[guest]) { continue }
      if @is_harmless(runs, host, guest) { return false }
    }
  }

  true
}

// Whether a run has all of a job's steps, so that it could list that job at no cost.
pub fn Model.makes(self, run: Run, job: Size) -> Bool {
  run.jobs.has(job) or @cost_of(run.jobs + [job]) == @cost_of(run.jobs)
}

// Whether some run has a step just for outputs that others, ending no later, make anyway.
pub fn Model.has_needless_step(self, runs: [Run]) -> Bool {
  ticks = @ready(runs)
  runs.any(run => {
    needed = run.jobs.filter(job => {
      not runs.any(
        other => other != run and @makes(other, job) and ticks[other.jobs[0]] <= ticks[job]
      )
    })

    @cost_of(needed) != @cost_of(run.jobs)
  })
}

// Whether two equal jobs are in different runs, one of which has their last step just for them.
pub fn Model.has_output_made_twice(self, runs: [Run]) -> Bool {
  @jobs.any(job => {
    is_equal = @jobs.map(other => other.source == job.source and other.steps == job.steps)
    listing = runs.filter(run => run.jobs.any(at => is_equal[at]))
    not job.has_unknown_option()
      and listing.size > 1
      and listing.any(
        run => @cost_of(run.jobs.filter(at => not is_equal[at])) != @cost_of(run.jobs)
      )
  })
}
