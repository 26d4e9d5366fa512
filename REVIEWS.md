# Reviews

## 2027-01-08, of commit 9c8b9d8
Tried on the built program:
- 20,000 small random inputs, timed and untimed, against a separate model. It checked each output's
  steps, the rates' text, memory, ends, late jobs, savings, exit codes, the first plan's rule and
  that no harmless join is left. They all agreed.
- Odd numbers, units, names and comments, the largest values, CR LF, a byte order mark, the same
  input twice, a link, a folder, a full or closed output, and a plan fed back in. No bug.
- About 150 large timed inputs, most with 100,000 jobs on 200 workers. That found the bug below.

### Bug: a large timed plan takes minutes if each output is requested twice
**Input.** This prints 100,000 jobs of one source. Each output is asked for by two jobs, as by two
teams, and about half of the jobs have a due time.

    import random
    random.seed(1)
    for i in range(200): print(f"worker w{i} memory=256GiB")
    for i in range(5000): print(f"source s{i} size=1080p,fps=24,seconds=7200")
    for i in range(100000):
        due = f",due={random.randint(1, 3600000)}s" if random.random() < 0.5 else ""
        print(f"job j{i} source=s0,denoise=3,h264={i // 2 + 1}k{due}")

**The right answer** is a plan in about ten seconds. NOTES.md allows ten at most for 100,000 jobs
from 5,000 sources on 200 workers, and it and README.md give ten if nearly all have one source.
Those are the times that the owner accepted, and repeated requests are what the program is for.

**The program** took about six minutes, and then printed a plan with exit code 4.

| Input | Time |
|-|-|
| As above | 350 s, and 371 s in another run |
| No output twice: `h264={i + 1}k` | 3 s |
| All 5,000 sources used, ten of them heavily: `source=s{i // 9500 if i < 95000 else i - 95000}` | 29 s |
| Twenty jobs for each source: `source=s{i // 20}` | 3 s |

Other inputs with one source and scattered due times took 20 to 46 seconds, on workers of 4 GiB or
of mixed sizes. No input with its jobs spread evenly over 5,000 sources took over five.

### For the owner to decide
These follow the written rules, but could hurt a user.

1. **One film's due time can undo another film's sharing, for nobody's gain.** Here `x` and `y` have
   no due time, yet each decodes and denoises for itself while `big` is idle. That's 2h11m more CPU
   time than running them together on `big`, as the plan does if `clip` has `due=1h`. Two batches are
   only joined in either one's place, though NOTES.md puts less work before finishing sooner.

       worker big memory=64GiB
       worker s1 memory=400MiB,cores=2
       worker s2 memory=400MiB,cores=2
       source a size=1080p,fps=24,seconds=7200
       source b size=360p,fps=24,seconds=600
       job x source=a,denoise=3,h264=3M
       job y source=a,denoise=3,h264=6M
       job tv source=b,av1=3M
       job clip source=b,h264=1M,due=2m

2. **The greedy plan can miss a due time with just two jobs.** Here both go to `big`, `small` is idle
   and `uhd` is ready at 30m34s. With `hd` on `small`, both would be ready within 21 minutes.

       worker big memory=8GiB,cores=2
       worker small memory=1GiB
       source a size=1080p,fps=24,seconds=600
       source b size=4k,fps=24,seconds=60
       job hd source=a,h264=3M,due=22m
       job uhd source=b,av1=9M,due=23m

3. **An unknown option is taken to keep the frame rate, and nothing like `largest` says otherwise.**
   From a minute of 360p at 24 frames a second, `interpolate=120,av1=3M,due=3m` is on time at 2m14s.
   With `fps=120` before the encoding, it's late at 6m41s. The warning doesn't mention time.
4. **A missing or small `largest` can overload a worker.** From 360p, `pad=4k,h264=3M` goes to a
   worker of 256 MiB, but needs 2,190 with `largest=4k`. From 4k, `hdr,av1=9M` needs 3,086 MiB, but
   with `largest=720p` it goes to a worker of 2 GiB. Neither warning mentions memory.
5. **A file that's cut short can be planned with no warning.** A last line needs no line end, so
   `h264=3000k` cut to `h264=30` is planned at 30 bits a second, with exit code 0.

Two gaps that the owner has accepted are as NOTES.md says: 100,000 timed jobs on 20,000 workers took
51 seconds, and 42 KB of input with a long preset took 1.7 GiB.
