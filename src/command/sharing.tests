// Which steps a plan shares, if it has no due times.
import server/scenarios { CommandResult, run_command }
import ./runner { with_tool }

test "steps are shared only if the source and all earlier steps agree" with scenarios {
  input = """
    worker w memory=8GiB
    source film size=1080p,fps=24,seconds=600
    source copy size=1080p,fps=24,seconds=600
    job a source=film,denoise=3,scale=720p,h264=3M
    job b source=film,scale=720p,denoise=3,h264=3M
    job c source=copy,denoise=3,scale=720p,h264=3M
    """
  stdout = """
    worker w (8,192 MiB)
      batch 1: 379 MiB, 0h36m03s of CPU time
        decode film
        ├─ denoise=3
        │  scale=1280x720
        │  h264=3000k => a
        └─ scale=1280x720
           denoise=3
           h264=3000k => b
      batch 2: 228 MiB, 0h21m17s of CPU time
        decode copy
        denoise=3
        scale=1280x720
        h264=3000k => c

    Without sharing:  12 steps, 0h58m20s of CPU time
    With this plan:   11 steps, 0h57m20s of CPU time
    Estimated saving: 1 step, 0h00m59s of CPU time (1.7%)

    """
  with_tool(() => {
    expect run_command("", input: input) == CommandResult { stdout }
  })
}

test "a tree that no worker can hold is cut where its jobs share the least" with scenarios {
  input = """
    worker one memory=700MiB
    worker two memory=600MiB
    source film size=1080p,fps=24,seconds=600
    job tv source=film,denoise=3,h265=8M
    job web source=film,denoise=5,h264=3M
    job cable source=film,denoise=3,h264=8M
    job mobile source=film,denoise=5,h264=1M
    """
  stdout = """
    worker one (700 MiB)
      batch 1: 492 MiB, 0h50m45s of CPU time
        decode film
        denoise=5
        ├─ h264=3000k => web
        └─ h264=1000k => mobile

    worker two (600 MiB)
      batch 1: 552 MiB, 1h30m34s of CPU time
        decode film
        denoise=3
        ├─ h265=8000k => tv
        └─ h264=8000k => cable

    Without sharing:  12 steps, 2h43m14s of CPU time
    With this plan:   8 steps, 2h21m20s of CPU time
    Estimated saving: 4 steps, 0h21m53s of CPU time (13.4%)

    """
  with_tool(() => {
    expect run_command("", input: input) == CommandResult { stdout }
  })
}
