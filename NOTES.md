# Notes

## Open questions
- **May two equal jobs be listed in different batches, if each batch needs their steps anyway?** No
  work is then done for either, so I take it that their output isn't made twice (rule 13). It only
  happens in an untimed plan, or a first plan with no late job, and those are to stay as they are.

## Rules that must always hold
1. My output gets exactly the steps that I asked for, in my order, from my source.
2. Every job is in the plan, once.
3. A step is shared only when the source and all earlier steps agree.
4. Nearly equal frame rates stay distinct, and equal ones match however they're written.
5. A job with an unknown option is never merged with another.
6. No worker is given more at once than its memory holds, counting the picture that I stated.
7. A number is read whole or refused: `fps=30x` is never taken for 30, nor `fps=29,97` for 29. A
   comma between two digits never cuts a known step's number short.
8. There's a plan whenever every line is valid and each job fits on some worker.
9. Stating `largest` never changes an output's steps, and never lets a job with an unknown option
   share one.
10. A job is reported late just if it's ready after its due time, and no printed end is earlier than
    the true one.
11. Sharing never costs me a due time: if the jobs would all be on time placed alone, they're all on
    time.
12. No due time changes an output's steps, overloads a worker's memory or prevents a plan.
13. Two jobs with the same source and steps, and no unknown option, never have their output made
    twice.
14. With one worker, no order of my jobs, each run alone, would leave fewer of them late.
15. A timed plan is never worse than the first plan, or than placing each job alone.

## Other rules
The owner has decided these:
- Being on time is better than less work, and less work is better than finishing sooner. Unless a
  job would be late, a tree is only cut if it's too big for the largest worker, even if that leaves
  smaller workers idle.
- A plan is timed if its input has a `cores` or a `due`, even one that no job uses. Its batches are
  taken by earliest due time (none comes last), then longest first, then by their first job's line.
  Each goes to the worker that can hold it and would end it soonest, with ties to less memory and
  then the earlier line. If no job is late, that's the plan.
- If one is, batches are cut, moved and reordered. Rule 15 places each job alone by the same rule.
  Worse means more late jobs, or as many with a greater worst lateness. So a job that's late anyway
  may end much later, to bring another on time.
- A long job gives way to shorter ones if that leaves fewer late. On several workers, that's a best
  effort.
- In a timed plan, two batches repeat a step only if joining them, in either one's place, would
  exceed that worker's memory, make a job late or make a late one later. Jobs with unknown options
  still run alone.
- No batch runs a step just for outputs that another batch, ending no later, makes anyway, even as a
  step toward something else.
- A plan with a late job is printed in full, with exit code 4.
- 100,000 jobs from 5,000 sources on 200 workers, with due times that force cuts, take ten seconds
  at most. They take about ten if all have one source, however they overlap. No rule on sharing or
  due times is given up for speed, and README.md lists the shapes that stay slower.
- In a job, an option can't begin with a digit after any `due`, or after a `largest` that ends in a
  digit.
- Workers can't pass raw frames to each other. Each part of a tree that's cut repeats the steps that
  lead to it, and the savings allow for that.
- If the fleet can't hold everything at once, a worker runs several batches in turn.
- A job with an unknown option is still planned, alone and with a warning. The option stays in its
  place as a step, which is assumed to cost as much as the costliest known one.
- There's no limit on a job's steps, since the owner's own teams write the input. Presets multiply
  them, so 45 KB of input can take 3 GB to plan, and some 200 million steps of the largest source
  would overflow the savings.
- The speed on large fleets is good enough. Untimed, 100,000 batches take about a second on 200
  workers, and 6 seconds on 20,000. Timed, 100,000 jobs take a minute on 20,000 workers.
- No job or source can be named `=>`, though a name can have that in it.
- One bad line stops the whole plan, so that nobody runs a plan that lacks an output.
- Memory limits are kept by the figures in src/estimate.stet, which are unmeasured guesses.
- An `fps` step is printed as a short decimal if one equals its rate, however that was written. A
  short decimal has three places at most, no zeros at the end of them and no commas. A whole number
  has no point, and a rate below one begins with `0.`. Any other rate is a fraction in lowest terms.
- An unknown option is printed as it was written, and so is an option that a message quotes.
- On several workers, planning is greedy, so a job can be late though some plan has it on time.
- An unknown option is taken to keep the frame rate, and to keep the size unless its job has
  `largest`.
- The last line needs no line end, so a file that was cut short may still be planned.

A user may also notice these:
- A step that changes nothing, or repeats the one before it, is kept. So is a step after encoding.
- Keys and names are case-sensitive, so `FPS=24` is an unknown option.
- Sources are the same only if their names are. A name can be declared once for each kind of line.
- An unknown option in a preset keeps every job that uses it apart. On a worker or a source, it's a
  mistake.
- An empty option, as after a last comma, is a mistake.
- A control character other than a tab is a mistake, even in a comment or a blank line. So is a
  Unicode line separator or direction mark. Lines end with LF or CR LF.
- The message for a crop that's too large mentions `largest` just if an unknown option came after
  the last `scale` or `crop`, or after the source if there was none.
- So that estimates can't overflow, a picture is at most 65,536 pixels each way, a rate at most a
  million frames a second, and a source at most a billion seconds.
- A number with too many digits to hold exactly is refused, and never rounded. A rate can have 18.
- A worker's memory is rounded down to a MiB, and a step's is rounded up.
- In a plan that isn't timed, the longest batch is placed first, on the least busy worker that can
  hold it.
- A part of a due time can be zero or over 59, as in `0h90m`. Only the total has limits.
- A job's own `due` replaces its source's, even if it's later.
- A worker's cores are printed like the plan's other counts, as in `1,024 cores`.
- If cutting leaves as many jobs late as the first plan, and the worst as late, the first plan
  stays. Likewise, a long job keeps its place unless giving way is better.
- A worker, a preset or an unknown option can be named `=>`.
