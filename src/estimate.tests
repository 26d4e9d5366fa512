// The source has 2,400 frames of 1920x1080, which take 2.97 MiB each.
import ./fixtures { Request, jobs_of, manifest_of }

fn cost_of_last(option_string: Str) -> Cost {
  costs = node_costs(Tree.of(jobs_of(["source=a,{option_string}"])))
  costs[costs.size - 1]
}

// These were worked out by hand, so they have to change whenever the figures do.
test cost_of_last {
  "deinterlace" => Cost { memory_mib: 16 + 12, cpu_ns: 2400 * 1920 * 1080 * 3 }
  "denoise=3"   => Cost { memory_mib: 16 + 24, cpu_ns: 2400 * 1920 * 1080 * 20 }
  "crop=720p"   => Cost { memory_mib: 16 + 6, cpu_ns: 2400 * 1920 * 1080 }
  "scale=720p"  => Cost { memory_mib: 16 + 12, cpu_ns: 2400 * 1920 * 1080 * 3 }
  "fps=12"      => Cost { memory_mib: 16 + 6, cpu_ns: 2400 * 1920 * 1080 }
  "h264=1M"     => Cost { memory_mib: 16 + 178, cpu_ns: 2400 * 1920 * 1080 * 40 }
  "h265=1M"     => Cost { memory_mib: 16 + 238, cpu_ns: 2400 * 1920 * 1080 * 120 }
  "av1=1M"      => Cost { memory_mib: 16 + 356, cpu_ns: 2400 * 1920 * 1080 * 200 }
  "hdr"         => Cost { memory_mib: 16 + 356, cpu_ns: 2400 * 1920 * 1080 * 200 }
}

test "a step that scales up or raises the rate pays for what it writes" {
  expect cost_of_last("scale=4k") == Cost { memory_mib: 16 + 48, cpu_ns: 2400 * 3840 * 2160 * 3 }
  expect cost_of_last("fps=60") == Cost { memory_mib: 16 + 6, cpu_ns: 6000 * 1920 * 1080 }
}

test "only a part of a frame or of a MiB is rounded up" {
  expect cost_of_last("fps=29.97").cpu_ns == 2997 * 1920 * 1080
  expect cost_of_last("fps=ntsc").cpu_ns == 2998 * 1920 * 1080
  expect cost_of_last("crop=1024x1024,fps=24").memory_mib == 16 + 3
  expect cost_of_last("crop=1025x1024,fps=24").memory_mib == 16 + 4
}

test "a step's cost follows the size and rate that earlier steps leave" {
  expect node_costs(Tree.of(jobs_of(["source=a,scale=720p,fps=12,h264=1M"]))) == [
    Cost { memory_mib: 16 + 48, cpu_ns: 2400 * 1920 * 1080 * 2 },
    Cost { memory_mib: 16 + 12, cpu_ns: 2400 * 1920 * 1080 * 3 },
    Cost { memory_mib: 16 + 3, cpu_ns: 2400 * 1280 * 720 },
    Cost { memory_mib: 16 + 80, cpu_ns: 1200 * 1280 * 720 * 40 },
  ]
}

test "each unknown option puts out the largest picture, even if that's smaller than it reads" {
  expect cost_of_last("largest=4k,hdr,scale=720p,h264=1M").memory_mib == 16 + 80
  expect cost_of_last("largest=4k,hdr,scale=720p,hdr,h264=1M").memory_mib == 16 + 712
  expect cost_of_last("largest=720p,hdr") == cost_of_last("hdr")
  expect cost_of_last("largest=720p,hdr,h264=1M").memory_mib == 16 + 80
}

test "a shared step is paid for once" {
  twins = Tree.of(jobs_of(["source=a,fps=24", "source=a,fps=film"]))
  expect total_unshared(twins) == total(twins).plus(total(twins))
}

test "the unshared total is that of each job by itself" (requests: List<Request>) {
  requested = jobs_of(requests.map(request => request.options()))
  expect total_unshared(Tree.of(requested)) == sum(requested.map(job => total(Tree.of([job]))))
}

test "no step is heavier than an unknown one" {
  known = each(Weight.all)
  unknown = weight_of(:unknown("hdr", none))
  expect known.frames_held <= unknown.frames_held and known.ns_per_pixel <= unknown.ns_per_pixel
}

test "the largest source doesn't overflow" {
  largest = manifest_of("""
    source huge size=65536x65536,fps=1000000,seconds=1000000000
    job x source=huge,av1=1
    """)
  expect total(Tree.of(largest.jobs.values())).cpu_ns
    == i128(1_000_000_000_000_000) * 65_536 * 65_536 * 202
}
