# stepplan
stepplan plans video conversions so that a fleet of workers doesn't repeat work. It reads a list of
jobs, finds the steps that they have in common, and divides the work among the workers, within their
memory limits. If jobs have due times, it tries to meet them. It prints the plan and the estimated
savings, and never opens a video.

## Making a plan
You need Linux with glibc, whose `getsubopt` splits the options, and a C compiler. Build the program
and give it a file of jobs. With no file, it reads standard input.

    stet build -o tmp/stepplan
    tmp/stepplan examples/feature.jobs

The build also makes a folder named stepplan.foreign, which has to stay beside the program. The file
examples/feature.jobs declares two workers, one film and five jobs:

    worker large memory=3GiB
    worker small memory=1GiB

    source feature.mov size=4k,fps=24000/1001,seconds=7200
    preset hd denoise=3,scale=720p,fps=ntsc-film

    job web     source=feature.mov,preset=hd,h264=3M
    job partner source=feature.mov,denoise=3,scale=1280x720,fps=48000/2002,avc=3000k
    job legacy  source=feature.mov,denoise=3,scale=720p,fps=23.976,h264=3M
    job tv      source=feature.mov,denoise=3,h265=15M
    job trial   source=feature.mov,preset=hd,grain=8,h264=3M

The program prints a warning on standard error, and then the plan on standard output:

    stepplan: warning: job trial shares no steps, since grain=8 is an unknown option
    worker large (3,072 MiB)
      batch 1: 1,577 MiB, 61h17m43s of CPU time
        decode feature.mov
        denoise=3
        ├─ scale=1280x720
        │  ├─ fps=24000/1001
        │  │  h264=3000k => web => partner
        │  └─ fps=23.976
        │     h264=3000k => legacy
        └─ h265=15000k => tv

    worker small (1,024 MiB)
      batch 1: 671 MiB, 20h35m37s of CPU time
        decode feature.mov
        denoise=3
        scale=1280x720
        fps=24000/1001
        grain=8 (unknown option)
        h264=3000k => trial

    Without sharing:  24 steps, 112h20m16s of CPU time
    With this plan:   14 steps, 81h53m21s of CPU time
    Estimated saving: 10 steps, 30h26m55s of CPU time (27.1%)

A worker runs its batches in turn, and all the steps of a batch at once. Each step feeds the one
below it, or each branch below it, and `=>` names an output. Here `web` and `partner` ask for the
same work in different words, so it's done once. `legacy`'s frame rate is only nearly the same, so
it gets its own last two steps. `trial` has an unknown option, so it runs alone.

**Memory and time are rough estimates.** They weren't measured on a real encoder, so nothing shows
that a real worker won't run out of memory or run late.

## Making a plan with due times
Give a job or its source a `due` time, counted from the start of the plan. The file
examples/premiere.jobs needs a review copy in half an hour, and the rest in four hours:

    worker w memory=8GiB,cores=8

    source film.mov size=1080p,fps=24,seconds=7200,due=4h

    job review  source=film.mov,denoise=3,scale=360p,h264=1M,due=30m
    job web     source=film.mov,denoise=3,h264=6M
    job archive source=film.mov,denoise=3,av1=4M

Run `tmp/stepplan examples/premiere.jobs`. Since `review` would be late if it shared a batch, the
plan runs it first, by itself:

    worker w (8,192 MiB, 8 cores)
      batch 1: 168 MiB, 2h55m50s of CPU time, ends at 0h21m59s
        decode film.mov
        denoise=3
        scale=640x360
        h264=1000k => review
      batch 2: 670 MiB, 26h04m39s of CPU time, ends at 3h37m34s
        decode film.mov
        denoise=3
        ├─ h264=6000k => web
        └─ av1=4000k => archive

    Without sharing:  10 steps, 31h11m52s of CPU time
    With this plan:   8 steps, 29h00m29s of CPU time
    Estimated saving: 2 steps, 2h11m22s of CPU time (7.0%)
    All done at:      3h37m34s

A plan with a late job is still printed in full, and closes with a line for each such job. With
`due=15m` in place of `due=30m`, that line is:

    Late: job review, due at 0h15m00s, ready at 0h21m59s

## Exit codes
| Code | Meaning |
|-|-|
| 0 | The plan was printed, and no job is late. |
| 1 | A line is wrong, or a job fits on no worker. There's no plan, even for the other jobs. |
| 2 | An argument is wrong, or the input can't be read. |
| 3 | The plan couldn't be written. |
| 4 | The plan was printed, and a job is late. |
| 101 | The check on `getsubopt` failed, or an estimate overflowed. |
| 141 | The plan's reader has gone, as after `\| head`. |

## Input
Each line is `KIND NAME OPTIONS`, a blank, or a comment that starts with `#`. Options have commas
between them, and no spaces. Declare a source or a preset above the jobs that use it. Its name
can't have a comma, though a job's or a worker's can. No job or source can be named `=>`, though
`4k=>hd` is fine.

| Kind | Options |
|-|-|
| `worker` | It needs `memory`, such as `memory=8GiB`, in which `GB` and `G` are powers of 1,000. It may have `cores=N`, from 1 to 65536, and otherwise has one core. |
| `source` | It needs `size=SIZE`, `fps=RATE` and `seconds=N`. It may have `due=TIME`, for its jobs that give none. |
| `preset` | It has steps. |
| `job` | It needs `source=NAME`, and has any steps and `preset=NAME`s in the order that they should run. It may have one `largest=SIZE` and one `due=TIME`, anywhere. |

| Step | Value |
|-|-|
| `deinterlace` | none |
| `denoise=N` | 1 to 10 |
| `scale=SIZE`, `crop=SIZE` | `1280x720`, `360p`, `720p`, `1080p`, `2160p` or `4k` |
| `fps=RATE` | `24`, `29.97`, `30000/1001`, `film`, `pal`, `ntsc` or `ntsc-film` |
| `h264=` or `avc=`, `h265=` or `hevc=`, `av1=` | bits per second: `800000`, `800k` or `0.8M` |

A crop keeps the center of the picture. A TIME is one or more of whole hours, minutes and seconds,
in that order, such as `36h`, `90m` or `1h30m5s`, from `1s` to `1000000h`. `due` isn't a step and
can't be in a preset, and jobs with different due times may share.

### Frame rates
A frame rate is printed as a decimal if three places or fewer hold it exactly, however it was
written. So `29.970` and `2997/100` are both `fps=29.97`, `1/20` is `fps=0.05` and `film` is
`fps=24`. Any other rate is a fraction in lowest terms, such as `fps=30000/1001`, and is never
rounded.

### Commas after numbers
A number can't have a comma. So it's a mistake if a known step ends in a digit and the next option
on its line begins with one, as in `fps=29,97fps`. That refuses `fps=24,2pass` too. To get round it,
declare `preset two 2pass` and write `fps=24,preset=two`, or end the step with a letter, as in
`fps=film,2pass` or `h264=3M,2pass`. The same goes for a `largest=` that ends in a digit, so
`largest=3840x21,60p` is refused, and for any `due=`, so `due=1h,30m` is too.

### Unknown options
A job with an unknown option gets a warning and is planned alone, with the option in its place among
the steps. The program can't know what the option does, so it takes it to keep the frame rate and
the picture's size.

If the option may enlarge the picture, give the job `largest=SIZE`, as in
`pad=4k,h264=3M,largest=4k`. Each of that job's unknown options, including those from presets, is
then taken to put out just that size, even if it reads a larger one. **The memory limits rest on the
size that you state, or else on the picture keeping its size.** Either way, a crop that's wider or
taller than the picture so reckoned is a mistake. `largest` isn't a step, isn't printed and can't be
in a preset. It changes nothing for a job with no unknown option.

## Due times
Input with any `cores` or `due` gets a *timed* plan. Each worker runs its batches back to back from
time zero. A batch lasts its CPU time divided by the worker's cores, and its outputs are all ready
when it ends. A job is late if that's after its due time, compared exactly. The plan gives each
worker's cores and each batch's end, rounded up to a second. It's found in up to four steps:

1. The *first plan* has the batches that an untimed one would. They're taken by earliest due time,
   then longest first, then by their first job's line, and each goes to the worker that can hold it
   and would end it soonest. If no job is late, that's the plan.
2. Otherwise two more are tried. One fills batches with the most urgent jobs first, as far as time
   and memory allow, and lets the jobs that are late anyway give way to the rest. The other places
   every job alone, by the first plan's rule. The best of the three has the fewest late jobs, and
   then the least worst lateness.
3. Its batches that repeat a step are then joined, wherever that keeps within the worker's memory,
   makes no job late and makes no late one later. Each job is listed in the first batch to end that
   makes its output, even as a step toward another, and steps that no job still needs are dropped.
   Both are repeated until they save no more work.
4. If a job is still late, the batches are filled again, but when there's no time for a job, the
   longest so far gives way. If that's better, it goes through step 3 and is the plan.

## Limits
Planning is greedy, so a plan may not save the most that's possible. With one worker, no order of
the jobs, each run alone, would leave fewer of them late. With several, a job can be late even
though some plan would have every job on time.

100,000 timed jobs take 3 to 6 seconds to plan on 200 workers, whether they have 5,000 sources or
one, and however often an output is requested. These shapes are slower:

| 100,000 timed jobs | Time |
|-|-|
| with 12 steps each, most of them their own | 5 to 7 s |
| with 32 steps each, most of them their own | 13 s, and 4 GiB |
| of one source, whose tree forks at each of 16 steps and has an output at each | 9 to 15 s |
| on 20,000 workers | about a minute |

## What's proved
Memory and time here are the program's estimates. The proofs rely on what Stet's library claims of
its own functions, some of which it doesn't prove, and on the checks in the next section.

**Reading.** These hold for each line, once the input has been split into lines. They take each
option's meaning from src/notation.stet, which shares no code with the reader.
- A line that isn't blank or a comment either adds just what it declares, or is refused and changes
  nothing. A stray line break is refused, so a comment can't hide a job. The input is only accepted
  if it was read to its end and no line was refused.
- A job has the source that it names, and exactly the steps that it asks for, in order, with each
  preset's steps in its place. It's due when its `due` says, or else when its source is. No option
  of a source or a worker is ignored.
- A number, or a name such as `pal`, means exactly what all of its text spells, and a comma never
  cuts short a known step's number, or `largest`'s. So two frame rates match just if they're the
  same number. A worker's memory is the exception: it's what Stet's library reads, rounded down to a
  MiB.
- The estimates give an unknown option's picture the size that "Unknown options" describes, and no
  job crops more than its picture then has.

**Planning.** These hold for the plan before it's printed.
- The plan has every job exactly once, with exactly its steps, in order, from its source. It has no
  other output, and no step that no output needs.
- Two outputs only share a step if their sources and all earlier steps agree. A job with an unknown
  option shares no step, and apart from such jobs, no work is done twice within a batch.
- Each batch is on one of the given workers and fits in its memory. Its memory and time are those
  that the model in src/cost_model.stet gives.
- There's a plan just if each job, by itself, fits on some worker, and a refusal names a job that
  doesn't. Planning always ends, and only crashes if an estimate overflows or memory runs out.
- Each batch ends as "Due times" says, and a job is listed as late just if that's after it's due.
- A timed plan is never worse than the first plan, or than the plan with every job alone. Worse
  means more late jobs, or as many with a greater worst lateness, so the late jobs may be different
  ones. That those two plans are made as "Due times" describes is only tested.

**Printing.** These hold for single values. A known step is written as an option that asks for that
same step, and a frame rate is never rounded. Rounding an end to whole seconds never makes it
earlier, and adds less than a second.

## What's checked on every run
Nothing is proved of the C code, which runs in a sandbox. The program stops without a plan unless
the pieces that `getsubopt` returns spell the option string again, are split at every comma and have
the right keys. Arithmetic is checked for overflow too.

The searches in steps 2 to 4 of "Due times" aren't proved to find a good plan, or even a valid one.
What they propose is used only if it has every job, fits in memory and is no worse than the best
plan so far, which is otherwise kept.

## What's only tested
These are tested, but not proved:
- **The command around the planner.** That covers splitting the input into lines, passing every job
  and worker on, noticing that a plan is timed, the messages and the exit codes. It's also only
  tested that reading and printing don't crash, and that the largest source's estimates don't
  overflow.
- **Accepting and refusing whole lines.** That covers accepting every valid line, and refusing such
  mistakes as a repeated `source=`, a bad `largest` that isn't used, or a job named `=>`.
- **The plan's text,** including its totals, its times and its list of late jobs. Tests read
  generated plans back from their text.
- **That a plan saves anything.** The proofs would allow a batch for each job. Tests check that two
  batches only repeat a step if joining them would do harm, that no output is made twice for equal
  jobs, and which worker gets each batch.
- **That a timed plan follows the four steps.** Tests compare generated plans with a slow model, and
  plans for one worker with every order of their ten jobs.
- **Speed.** test/timed.sh holds eight inputs of 100,000 timed jobs to ten seconds of CPU time each.
  slow/shapes.sh, which is run by hand, tries 60 more. No job in those has over four steps, and the
  slower shapes under "Limits" were only timed by hand.

## Working on the code
Run `stet prove` for the proofs, and `stet test --scripts` for the tests. NOTES.md has the rules
that must always hold, and the smaller ones that this page leaves out.

src/manifest.stet reads the input, src/plan.stet makes the plan and src/report.stet prints it. Start
at `Plan.new`, which tells the four steps of "Due times". The top of its file says which type stands
for a batch at each stage. Each module's tests are beside it, and the whole command's are in
src/main.tests and src/command/.

src/notation.stet, src/cost_model.stet and src/plan_model.tests say again what the code should do,
so that the proofs and tests have something independent to check it against. Don't merge them with
the code. To change an estimate, edit both src/estimate.stet and src/cost_model.stet, and then the
tests' hand-worked numbers.
