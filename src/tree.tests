import ./fixtures { Request, jobs_of }

fn count_steps(option_strings: [Text]) -> Int { Tree.of(jobs_of(option_strings)).nodes.size }

test "equivalent jobs share every step" {
  expect count_steps(["source=a,preset=small", "scale=640x360,fps=24.0,source=a"]) == 3
}

test "jobs with different due times share their steps" {
  expect count_steps(["source=a,fps=24,due=1h", "due=2h,source=a,fps=24", "source=a,fps=24"]) == 2
}

test "a job can end where another goes on" {
  expect count_steps(["source=a,preset=small", "source=a,scale=360p", "source=a"]) == 3
}

test "the same step isn't shared after a different source or step" {
  expect count_steps(["source=a,fps=24", "source=b,fps=24"]) == 4
  expect count_steps(["source=a,fps=29.97,av1=1M", "source=a,fps=ntsc,av1=1M"]) == 5
  expect count_steps(["source=a,denoise=1,fps=24", "source=a,fps=24,denoise=1"]) == 5
}

test "no two of the named rates are merged" {
  names = ["film", "pal", "ntsc", "ntsc-film"]
  expect count_steps(names.map(name => "source=a,fps={name}")) == 1 + names.size
}

test "a job with an unknown option shares nothing, even with its twin" {
  expect count_steps(["source=a,fps=24,hdr", "source=a,fps=24,hdr", "source=a,fps=24"]) == 8
}

test "there's one node for each different beginning of a job" (requests: List<Request>) {
  var beginnings = Set<Text>()
  for index, request in requests {
    var beginning = if request.spellings.has(:unknown) { "{index}" } else { "" }
    for step in request.path().split(',') {
      beginning.add(",{step}")
      beginnings.add(beginning)
    }
  }

  expect count_steps(requests.map(request => request.options())) == beginnings.size
}
