# Notes

## Rules that must always hold
1. My output gets exactly the steps that I asked for, in my order, from my source. Neither `largest`
   nor any due time changes them.
2. Every job is in the plan, once.
3. A step is shared only when the source and all earlier steps agree.
4. Nearly equal frame rates stay distinct, and equal ones match however they're written.
5. A job with an unknown option never shares a step with another, even if it states `largest`.
6. No worker is given more at once than its memory holds, counting the picture that I stated, even
   to meet a due time.
7. A number is read whole or refused: `fps=30x` is never taken for 30, nor `fps=29,97` for 29. A
   comma between two digits never cuts a known step's number short.
8. There's a plan whenever every line is valid and each job fits on some worker, whatever the due
   times are.
9. A job is reported late just if it's ready after its due time, and no printed end is earlier than
   the true one.
10. A timed plan is never worse than the first plan, or than placing each job alone. So sharing
    never costs me a due time: if the jobs would all be on time placed alone, they're all on time.
11. Two jobs with the same source and steps, and no unknown option, never have their output made
    twice. They may be listed in different batches if each batch needs their steps anyway, since no
    work is then done for either.
12. With one worker, no order of my jobs, each run alone, would leave fewer of them late.

## Other rules
These are the ones that neither SPEC.md nor README.md gives.

### Planning
- Being on time is better than less work, and less work is better than finishing sooner. Unless a
  job would be late, a tree is only cut if it's too big for the largest worker, even if that leaves
  smaller workers idle.
- Workers can't pass raw frames to each other. Each part of a tree that's cut repeats the steps that
  lead to it, and the savings allow for that.
- In a plan that isn't timed, the longest batch is placed first, on the least busy worker that can
  hold it.
- A `cores` or a `due` makes a plan timed even if no job uses it.
- In the first plan, a batch with no due time comes last. Of two workers that would end a batch
  together, it goes to the one with less memory, and then to the one on the earlier line.
- If cutting leaves as many jobs late as the first plan, and the worst as late, the first plan
  stays.
- A job that's late anyway may end much later, to bring another on time.
- Two batches are only joined in the place of one of them, and never on a third worker.
- An unknown option is assumed to cost as much as the costliest known step.

### Reading
- A step that changes nothing, or repeats the one before it, is kept. So is a step after encoding.
- Keys and names are case-sensitive, so `FPS=24` is an unknown option.
- Sources are the same only if their names are. A name can be declared once for each kind of line.
- An unknown option in a preset keeps every job that uses it apart. On a worker or a source, it's a
  mistake.
- An empty option, as after a last comma, is a mistake.
- A control character other than a tab is a mistake, even in a comment or a blank line. So is a
  Unicode line separator or direction mark.
- Lines end with LF or CR LF. The last needs no line end, so a file that was cut short may still be
  planned.
- A part of a due time can be zero or over 59, as in `0h90m`. Only the total has limits.
- A worker's memory is rounded down to a MiB, and a step's is rounded up.

### Printing
- An unknown option is printed as it was written, even if that's `=>`. So is an option that a
  message quotes.
- A rate that's printed as a decimal has no commas and no zeros at the end of its places. A whole
  number has no point, and a rate below one begins with `0.`.
- A worker's cores are printed like the plan's other counts, as in `1,024 cores`.
- The message for a crop that's too large mentions `largest` just if an unknown option came after
  the last `scale` or `crop`, or after the source if there was none.

### Limits
- So that estimates can't overflow, a picture is at most 65,536 pixels each way, a rate at most a
  million frames a second, and a source at most a billion seconds.
- A number with too many digits to hold exactly is refused, and never rounded. A rate can have 18.
- There's no limit on a job's steps, since the owner's own teams write the input. Presets multiply
  them, so 45 KB of input can take 3 GB to plan, and some 200 million steps of the largest source
  would overflow the savings.
- 100,000 jobs from 5,000 sources on 200 workers, with due times that force cuts, may take ten
  seconds at most, and about ten if all have one source, however they overlap. No rule on sharing or
  due times is given up for speed.
- Untimed, 100,000 batches take about a second on 200 workers and 6 seconds on 20,000, which the
  owner accepts.
