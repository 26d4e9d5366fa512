# Reviews

## 2027-01-08, of commit 9c8b9d8
Tried on the built program:
- 20,000 small random inputs, timed and untimed, against a separate model. It checked each output's
  steps, the rates' text, memory, ends, late jobs, savings, exit codes, the first plan's rule and
  that no harmless join is left. They all agreed.
- Odd numbers, units, names and comments, the largest values, CR LF, a byte order mark, the same
  input twice, a link, a folder, a full or closed output, and a plan fed back in. No bug.
- About 150 large timed inputs, most with 100,000 jobs on 200 workers. That found the bug below.

### Bug: a large timed plan takes minutes if each output is requested twice
**Input.** This prints 100,000 jobs of one source. Each output is asked for by two jobs, as by two
teams, and about half of the jobs have a due time.

    import random
    random.seed(1)
    for i in range(200): print(f"worker w{i} memory=256GiB")
    for i in range(5000): print(f"source s{i} size=1080p,fps=24,seconds=7200")
    for i in range(100000):
        due = f",due={random.randint(1, 3600000)}s" if random.random() < 0.5 else ""
        print(f"job j{i} source=s0,denoise=3,h264={i // 2 + 1}k{due}")

**The right answer** is a plan in about ten seconds. NOTES.md allows ten at most for 100,000 jobs
from 5,000 sources on 200 workers, and it and README.md give ten if nearly all have one source.
Those are the times that the owner accepted, and repeated requests are what the program is for.

**The program** took about six minutes, and then printed a plan with exit code 4.

| Input | Time |
|-|-|
| As above | 350 s, and 371 s in another run |
| No output twice: `h264={i + 1}k` | 3 s |
| All 5,000 sources used, ten of them heavily: `source=s{i // 9500 if i < 95000 else i - 95000}` | 29 s |
| Twenty jobs for each source: `source=s{i // 20}` | 3 s |

Other inputs with one source and scattered due times took 20 to 46 seconds, on workers of 4 GiB or
of mixed sizes. No input with its jobs spread evenly over 5,000 sources took over five.

### For the owner to decide
These follow the written rules, but could hurt a user.

1. **One film's due time can undo another film's sharing, for nobody's gain.** Here `x` and `y` have
   no due time, yet each decodes and denoises for itself while `big` is idle. That's 2h11m more CPU
   time than running them together on `big`, as the plan does if `clip` has `due=1h`. Two batches are
   only joined in either one's place, though NOTES.md puts less work before finishing sooner.

       worker big memory=64GiB
       worker s1 memory=400MiB,cores=2
       worker s2 memory=400MiB,cores=2
       source a size=1080p,fps=24,seconds=7200
       source b size=360p,fps=24,seconds=600
       job x source=a,denoise=3,h264=3M
       job y source=a,denoise=3,h264=6M
       job tv source=b,av1=3M
       job clip source=b,h264=1M,due=2m

2. **The greedy plan can miss a due time with just two jobs.** Here both go to `big`, `small` is idle
   and `uhd` is ready at 30m34s. With `hd` on `small`, both would be ready within 21 minutes.

       worker big memory=8GiB,cores=2
       worker small memory=1GiB
       source a size=1080p,fps=24,seconds=600
       source b size=4k,fps=24,seconds=60
       job hd source=a,h264=3M,due=22m
       job uhd source=b,av1=9M,due=23m

3. **An unknown option is taken to keep the frame rate, and nothing like `largest` says otherwise.**
   From a minute of 360p at 24 frames a second, `interpolate=120,av1=3M,due=3m` is on time at 2m14s.
   With `fps=120` before the encoding, it's late at 6m41s. The warning doesn't mention time.
4. **A missing or small `largest` can overload a worker.** From 360p, `pad=4k,h264=3M` goes to a
   worker of 256 MiB, but needs 2,190 with `largest=4k`. From 4k, `hdr,av1=9M` needs 3,086 MiB, but
   with `largest=720p` it goes to a worker of 2 GiB. Neither warning mentions memory.
5. **A file that's cut short can be planned with no warning.** A last line needs no line end, so
   `h264=3000k` cut to `h264=30` is planned at 30 bits a second, with exit code 0.

Two gaps that the owner has accepted are as NOTES.md says: 100,000 timed jobs on 20,000 workers took
51 seconds, and 42 KB of input with a long preset took 1.7 GiB.

## 2027-01-08, a second review, of commit dff55ea
The code is the same as in the review above, so this looked elsewhere. Tried on the built program:
- Whether equivalent jobs really share their output in timed plans. That found bug 1.
- About 440 large timed inputs, with long jobs, mixed cores, fleets of 1 to 200 workers and branches
  that a few jobs share. That found bug 2.
- 6,000 random inputs of 20 to 400 jobs, against a new model of the steps, memory, ends, late jobs,
  exit codes, placing jobs alone and harmless joins. They all agreed.
- Changing one thing in small plans that were on time: a due time, a job, a worker or the order.
- Every Unicode character in a comment, odd memory units, quoted and misspelled options, and UTF-16.
  No bug.
- Slow and non-blocking pipes, suspending the program, killing its C helper, closed input or error
  output, and running it by a link or without its folder. It gave the whole plan, or failed and said
  why.

### Bug 1: a timed plan encodes the same output twice, for nobody's gain
**Input.** `premiere` and `archive` ask for the same work.

    worker w memory=8GiB
    source film size=1080p,fps=24,seconds=3600
    job premiere source=film,av1=3M,due=12h
    job archive  source=film,av1=3000k
    job web      source=film,h264=3M

**The right answer** has `av1=3000k => premiere => archive` in batch 1 and `web` in batch 2, for
12h08m34s of CPU time. Listing `archive` there takes no time or memory, and no job is ready any
later. The program prints just that plan if `archive` is given `due=1000h`. SPEC.md's purpose is that
equivalent requests don't repeat work, and README.md says that jobs with different due times may
share. NOTES.md lets equivalent jobs be in different batches "if each batch needs their steps
anyway", but only `archive` needs the second encoding. Its rule on joining whole batches is met, so
that rule is too weak to catch this.

**The program** runs the ten-hour encoding twice, for 22h05m46s, with exit code 0 and no warning.

    batch 1: 436 MiB, 10h03m10s of CPU time, ends at 10h03m11s
      decode film
      av1=3000k => premiere
    batch 2: 630 MiB, 12h02m36s of CPU time, ends at 22h05m47s
      decode film
      ├─ av1=3000k => archive
      └─ h264=3000k => web

It's common. Of 866 random timed inputs of 20 to 400 jobs, 327 had work that would go if each job
were listed in the first batch to end that has its output. Untimed ones had none. With 5,000 such
films on 200 such workers and `due=260h`, 4,200 films are encoded twice, and the plan takes 102,439
CPU hours where 60,635 would do. It also happens, more rarely, when every job has a due time.

### Bug 2: a large timed plan takes minutes even if no output is requested twice
This may be the first review's bug, but a cure for repeated outputs alone wouldn't cover it.

**Input.** This prints 100,000 different jobs of one source. Each crop is wanted both raw and encoded.

    import random
    random.seed(1)
    for i in range(200): print(f"worker w{i} memory=256GiB,cores=64")
    for i in range(5000): print(f"source s{i} size=1080p,fps=24,seconds=600")
    for i in range(100000):
        k, encoding = i // 2, ",h264=3M" * (i % 2)
        crop = f"crop={1920 - k % 200 * 2}x{1080 - k // 200 * 2}"
        print(f"job j{i} source=s0,{crop},denoise=3{encoding},due={random.randint(1, 28800)}s")

**The right answer** is a plan in about ten seconds, as NOTES.md and README.md give for one source.

**The program** took three and a half minutes, and then printed a plan with 56 late jobs.

| Input | Time |
|-|-|
| As above | 205 s, and 209 s in another run |
| Five bitrates of each crop: `k, encoding = i // 5, f",h264={i % 5 + 1}M"` | 41 s |
| Twenty jobs for each source: `source=s{i // 20}` | 3 s |
| No due times | 1 s |

Jobs spread evenly over 5,000 sources only passed ten seconds if they were very long: about 4 seconds
with 12 steps each, 9 to 11 with 22, and 13 to 15 with 32.

### For the owner to decide
README.md says that the plan is greedy, so these follow the written rules. They could hurt a user.

1. **Sharing can make a job late while an idle worker could have it on time.** All three jobs share a
   batch on `big`, and `web` is late at 45m18s. Moving just `web` to `small` would have it ready at
   31 minutes, and the others sooner too. Rule 11 doesn't apply, since placing each job alone also
   leaves one late.

       worker small memory=8GiB
       worker big memory=8GiB,cores=2
       source a size=1080p,fps=24,seconds=600
       job web source=a,denoise=3,h264=1M,due=40m
       job tv  source=a,denoise=3,h265=1M,due=50m
       job tv2 source=a,denoise=3,h265=1M,due=1h

2. **One long job can make 95 short ones late, though fewer late jobs is meant to come first.** Take
   one worker, a two-hour film with `av1=3M`, and 100 five-minute clips with `h264=3M`, all 1080p at
   24 frames a second with `due=21h`. The film runs first, and 95 clips are late. With the film's due
   time one second later, only the film is late.
3. **Asking for less can make a job late.** Of the small plans that were on time, a few had a late job
   once a job was removed or a due time was doubled.
