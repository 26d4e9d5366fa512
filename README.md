# stepplan
Reads video conversion jobs, finds the steps that they have in common, and divides the work among
workers within their memory limits, in time for any due times. It prints the plan and the estimated
savings, and never opens a video. Options are split by glibc's `getsubopt`, so it needs Linux with
glibc, and a C compiler to build.

    stet build -o tmp/stepplan
    tmp/stepplan examples/feature.jobs

With no file, it reads standard input. Keep the folder stepplan.foreign beside the program. That
example is:

    worker large memory=3GiB
    worker small memory=1GiB

    source feature.mov size=4k,fps=24000/1001,seconds=7200
    preset hd denoise=3,scale=720p,fps=ntsc-film

    job web     source=feature.mov,preset=hd,h264=3M
    job partner source=feature.mov,denoise=3,scale=1280x720,fps=48000/2002,avc=3000k
    job legacy  source=feature.mov,denoise=3,scale=720p,fps=23.976,h264=3M
    job tv      source=feature.mov,denoise=3,h265=15M
    job trial   source=feature.mov,preset=hd,grain=8,h264=3M

`web` and `partner` ask for the same work. `legacy`'s rate is only nearly the same, and `trial` has
an unknown option, so it runs alone and gets a warning. Each step feeds the one below it, or each
branch below it, and `=>` names an output.

    worker large (3,072 MiB)
      batch 1: 1,577 MiB, 61h17m43s of CPU time
        decode feature.mov
        denoise=3
        ├─ scale=1280x720
        │  ├─ fps=24000/1001
        │  │  h264=3000k => web => partner
        │  └─ fps=23.976
        │     h264=3000k => legacy
        └─ h265=15000k => tv

    worker small (1,024 MiB)
      batch 1: 671 MiB, 20h35m37s of CPU time
        decode feature.mov
        denoise=3
        scale=1280x720
        fps=24000/1001
        grain=8 (unknown option)
        h264=3000k => trial

    Without sharing:  24 steps, 112h20m16s of CPU time
    With this plan:   14 steps, 81h53m21s of CPU time
    Estimated saving: 10 steps, 30h26m55s of CPU time (27.1%)

A worker runs its batches in turn, and all the steps of a batch at once.

A frame rate is printed as a decimal if three places or fewer hold it exactly, however it was
written. So `29.970` and `2997/100` are both `fps=29.97`, `1/20` is `fps=0.05` and `film` is
`fps=24`. Any other rate is a fraction in lowest terms, such as `fps=30000/1001`, and is never
rounded.

## Input
Each line is `KIND NAME OPTIONS`, a blank, or a comment that starts with `#`. Options have commas
between them, and no spaces. Declare a source or a preset above the jobs that use it. Its name
can't have a comma, though a job's or a worker's can. No job or source can be named `=>`, though
`4k=>hd` is fine.

| Kind | Options |
|-|-|
| `worker` | `memory=8GiB`. `GB` and `G` are powers of 1,000. It may have `cores=N`, from 1 to 65536, and otherwise has one |
| `source` | `size=SIZE`, `fps=RATE` and `seconds=N`. It may have `due=TIME`, for its jobs that give none |
| `preset` | steps |
| `job` | `source=NAME`, and any steps and `preset=NAME`s, in the order that they should run. It may have one `largest=SIZE` and one `due=TIME`, anywhere |

| Step | Value |
|-|-|
| `deinterlace` | none |
| `denoise=N` | 1 to 10 |
| `scale=SIZE`, `crop=SIZE` | `1280x720`, `360p`, `720p`, `1080p`, `2160p` or `4k`. A crop keeps the center |
| `fps=RATE` | `24`, `29.97`, `30000/1001`, `film`, `pal`, `ntsc` or `ntsc-film` |
| `h264=` or `avc=`, `h265=` or `hevc=`, `av1=` | bits per second: `800000`, `800k` or `0.8M` |

A number can't have a comma. So it's a mistake if a known step ends in a digit and the next option
on its line begins with one, as in `fps=29,97fps`. That refuses `fps=24,2pass` too. To get round it,
declare `preset two 2pass` and write `fps=24,preset=two`, or end the step with a letter, as in
`fps=film,2pass` or `h264=3M,2pass`. The same goes for a `largest=` that ends in a digit, so
`largest=3840x21,60p` is refused, and for any `due=`, so `due=1h,30m` is too.

The program can't know what an unknown option does, so it takes it to keep the picture's size. If
one may enlarge it, give the job `largest=SIZE`, as in `pad=4k,h264=3M,largest=4k`. Each of that job's
unknown options, including those from presets, is then taken to put out just that size, even if it
reads a larger one. **The memory limits rest on that assumption, or on the size that you state.**
Either way, a crop that's wider or taller than the picture so reckoned is a mistake. `largest` isn't
a step, isn't printed and can't be in a preset. It changes nothing for a job with no unknown option.

The exit code is 0 for a plan, 1 if a line is wrong or a job fits on no worker, 2 for a wrong
argument or unreadable input, 3 if the plan couldn't be written, and 4 for a plan with a late job.
It's 141 if the plan's reader has gone, as after `| head`, and 101 if the check on `getsubopt` fails
or an estimate overflows.

## Due times
TIME is one or more of whole hours, minutes and seconds, in that order, such as `36h`, `90m` or
`1h30m5s`, from `1s` to `1000000h`. `due` isn't a step and can't be in a preset, and jobs with
different due times may share.

Input with any `cores` or `due` gets a *timed* plan. Each worker runs its batches back to back from
time zero. A batch lasts its CPU time divided by the worker's cores, and its outputs are all ready
when it ends. A job is late if that's after its due time, compared exactly. The plan gives each
worker's cores and each batch's end, rounded up to a second, and closes with lines such as:

    All done at:      9h10m00s
    Late: job web, due at 6h00m00s, ready at 9h10m00s

1. The *first plan* has the batches that an untimed one would. They're taken by earliest due time,
   then longest first, then by their first job's line, and each goes to the worker that can hold it
   and would end it soonest. If no job is late, that's the plan.
2. Otherwise two more are tried. One fills batches with the most urgent jobs first, as far as time
   and memory allow, and lets the jobs that are late anyway give way to the rest. The other places
   every job alone, by the first plan's rule. The best of the three has the fewest late jobs, and
   then the least worst lateness.
3. Its batches that repeat a step are then joined, wherever that keeps within the worker's memory,
   makes no job late and makes no late one later. Each job is listed in the first batch to end that
   makes its output, even as a step toward another, and steps that no job still needs are dropped.
   Both are repeated until they save no more work.
4. If a job is still late, the batches are filled again, but when there's no time for a job, the
   longest so far gives way. If that's better, it goes through step 3 and is the plan.

With one worker, no order of the jobs, each run alone, would leave fewer of them late. On several,
planning is greedy, so a job can be late even though some plan would have every job on time.

100,000 timed jobs take 3 to 6 seconds to plan on 200 workers, whether they have 5,000 sources or
one, and however often an output is requested. These shapes are slower:

| 100,000 timed jobs | Time |
|-|-|
| with 12 steps each, most of them their own | 5 to 7 s |
| with 32 steps each, most of them their own | 13 s, and 4 GiB |
| of one source, whose tree forks at each of 16 steps and has an output at each | 9 to 15 s |
| on 20,000 workers | about a minute |

## What's proved
Memory and time here are the program's estimates, and not what a real worker will use.

**Reading.** These are about how a line is read, once the input has been split into lines. The
proofs take each option's meaning from src/notation.stet, which shares no code with the reader.
- Only a blank line or a comment is skipped. Any other line either adds just what it declares, under
  the name that's written, or is refused and changes nothing.
- A line with a stray line break, such as a lone CR, is refused, so a comment can't hide a job.
- A job has the source that it names, and exactly the steps that its options ask for, in order, with
  each preset's steps in its place. An option with an unknown key is kept as it was written.
- A size, rate, strength, bitrate, length, due time or count of cores is exactly what all of its
  text spells, and so is a name such as `pal` or `720p`. A worker's memory is what Stet's library
  reads, rounded down to a MiB.
- A job is due when its `due` says, or else when its source is. `due` adds no step, and no preset
  has it.
- A comma between two digits never cuts a known step's number short, or `largest`'s. No option
  that begins with a digit follows a job's `due`.
- No source or preset has a comma in its name.
- No option of a source or a worker is ignored.
- Two frame rates match if and only if their texts spell the same number.
- A due time or a step's value can be read if it's well formed, in range and has no number of over
  18 digits. That the whole line is then accepted is only tested.
- The estimates take each unknown option to put out the size in its job's `largest`, or to keep the
  picture's size if the job has none. `largest` adds no step, and no preset has it.
- No job crops more than its picture has, as the estimates reckon it.
- No line changes or removes what an earlier one declared.
- The input is only accepted if it was read to its end, and no line was refused.

**Planning.** These are about the plan before it's printed, whether it's timed or not.
- Each output gets exactly its job's steps, in order, from its job's source.
- A plan has every job exactly once, no other output, and no step that no output needs.
- Two outputs only share a step if their sources and all earlier steps agree.
- A job with an unknown option shares no step, not even decoding.
- No work is done twice within a batch, apart from that of jobs with unknown options.
- Each batch is on one of the given workers, and its estimated memory is within that worker's limit.
- There's a plan if and only if each job, by itself, fits on some worker. A refusal names a job that
  doesn't. Planning always ends, and only crashes if an estimate overflows or memory runs out.
- A batch's estimated memory and time, and its jobs' time without sharing, are those that the model
  in src/cost_model.stet gives.
- A batch ends when its worker's cores have done its estimated work and that of the worker's earlier
  batches. The plan lists a job as late just if that's after its due time.
- A timed plan is never worse than the first plan, or than the plan with every job alone. Worse
  means more late jobs, or as many with a greater worst lateness. So if either of those has no late
  job, the result has none. If both have some, the result's late jobs may be different ones. That
  those two plans are made as "Due times" describes is only tested.

**Printing.** These are about single values. Putting them into the plan's text is only tested.
- A known step is written as an option that asks for that same step.
- A frame rate is never rounded. If three places can hold it, it's a decimal with three at most and
  no zero that could be left out. Otherwise it's a fraction.
- Rounding a batch's end to whole seconds never makes it earlier, and adds less than a second.
  Writing those seconds as `1h02m03s` is only tested.

The proofs rely on what Stet's library claims of its own functions, some of which it doesn't prove.

## What's checked on every run
Nothing is proved of the C code, which runs in a sandbox. The program stops without a plan unless
the pieces that `getsubopt` returns spell the option string again, are split at every comma and have
the right keys. The proofs about reading rest on that check. Arithmetic is checked for overflow too.

The searches that fill, relist and join batches in steps 2 to 4 are only proved to end and not to
crash. What they propose is used only if it has every job, fits in memory and is no worse than the
best plan so far, which is otherwise kept. The proofs about timed plans rest on that check.

## What's only tested
- Splitting the input into lines, and passing every job and worker on to the planner.
- That a valid line is accepted as a whole, and that one is refused for a repeated `source=` or the
  like. So are the messages and the exit codes.
- That a job or a source named `=>` is refused.
- That `largest` is refused if it's repeated, or has a bad size in a job with no unknown option.
- The rest of the printing, and the totals of the savings. Tests read generated plans back from
  their text, to check each output's steps and each batch's memory.
- That the plan saves anything: the proofs would allow a batch for each job. Tests check that two
  batches only repeat a step if they wouldn't fit together, and which worker gets a batch when
  several could hold it.
- That any `cores` or `due` makes a plan timed, and that late jobs are printed once each, in the
  input's order. Tests read the ends and the late jobs of generated plans back from their text.
- That a timed plan is the first plan if that has no late job, and that it leaves no harmless join.
  Tests compare generated plans with the slow model in src/plan_model.tests.
- That equal jobs don't have their output made twice, and that no batch runs a step just for outputs
  that another makes as soon. Tests check generated plans against the same model.
- That filling batches brings jobs on time, and that long jobs give way. Tests compare generated
  plans for one worker with every order of their ten jobs.
- That 100,000 jobs with due times take at most ten seconds of CPU time. test/timed.sh tries eight
  inputs. slow/shapes.sh, which is run by hand, tries 60 more whose jobs have one source and overlap
  in different ways. No job in those has over four steps, and the slower shapes were timed by
  hand.
- That reading and printing don't crash, and the largest source's estimates don't overflow.

The division is greedy, so it may not save the most that's possible. The estimates use rough
figures, which weren't measured on a real encoder, so nothing shows that a real worker won't run
out of memory or run late. They also take an unknown option to keep the frame rate. To change a
figure, edit both src/estimate.stet and src/cost_model.stet, and then the tests' hand-worked
numbers.
