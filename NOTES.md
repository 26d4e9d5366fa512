# Notes

## Open questions
- **Should the rule on commas cover `largest`?** It isn't a step, but `largest=3840x2,160` would be
  planned 2 pixels high, against rules 6 and 7. So today, if it ends in a digit, it's a mistake for
  the next option to be all digits or to begin with three. `largest=3840x2160,2pass` is planned, and
  so is `largest=3840x21,60p`, with a warning. The alternative is to refuse any digit, as after a
  step.

## Rules that must always hold
1. My output gets exactly the steps that I asked for, in my order, from my source.
2. Every job is in the plan, once.
3. A step is shared only when the source and all earlier steps agree.
4. Nearly equal frame rates stay distinct, and equal ones match however they're written.
5. A job with an unknown option is never merged with another.
6. No worker is given more at once than its memory holds, counting the picture that I stated.
7. A number is read whole or refused: `fps=30x` is never taken for 30, nor `fps=29,97` for 29. A
   comma between two digits never cuts a known step's number short.
8. There's a plan whenever every line is valid and each job fits on some worker.
9. Stating `largest` never changes an output's steps, and never lets a job with an unknown option
   share one.

## Other rules
The owner has decided these:
- Less work is better than finishing sooner. A tree is only cut if it's too big for the largest
  worker, even if that leaves smaller workers idle.
- Workers can't pass raw frames to each other. Each part of a tree that's cut repeats the steps that
  lead to it, and the savings allow for that.
- If the fleet can't hold everything at once, a worker runs several batches in turn.
- A job with an unknown option is still planned, alone and with a warning. The option stays in its
  place as a step, which is assumed to cost as much as the costliest known one.
- There's no limit on a job's steps, since the owner's own teams write the input. Presets multiply
  them, so 45 KB of input can take 3 GB to plan, and some 200 million steps of the largest source
  would overflow the savings.
- The speed on large fleets is good enough. 100,000 batches take about a second on 200 workers, and
  6 seconds on 20,000.
- One bad line stops the whole plan, so that nobody runs a plan that lacks an output.
- Memory limits are kept by the figures in src/estimate.stet, which are unmeasured guesses.

A user may also notice these:
- A step that changes nothing, or repeats the one before it, is kept. So is a step after encoding.
- Keys and names are case-sensitive, so `FPS=24` is an unknown option.
- Sources are the same only if their names are. A name can be declared once for each kind of line.
- An unknown option in a preset keeps every job that uses it apart. On a worker or a source, it's a
  mistake.
- An empty option, as after a last comma, is a mistake.
- A control character other than a tab is a mistake, even in a comment or a blank line. So is a
  Unicode line separator or direction mark. Lines end with LF or CR LF.
- The message for a crop that's too large mentions `largest` just if an unknown option came after
  the last `scale` or `crop`, or after the source if there was none.
- So that estimates can't overflow, a picture is at most 65,536 pixels each way, a rate at most a
  million frames a second, and a source at most a billion seconds.
- A number with too many digits to hold exactly is refused, and never rounded. A rate can have 18.
- A worker's memory is rounded down to a MiB, and a step's is rounded up.
- Equivalent jobs can be listed in different batches, if each batch needs their steps anyway.
- The longest batch is placed first, on the least busy worker that can hold it.
