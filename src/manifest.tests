import ./fixtures { jobs_of, manifest_of }

fn steps_of(text: Str) -> Text { jobs_of([text])[0].steps.map(step => "{step}").join(",") }

fn mistake_in(lines: Str) -> Text? {
  _ = manifest_of(lines) catch e { return e.message }
  none
}

test "a preset is expanded in its place" {
  expect steps_of("denoise=2,preset=small,source=a,av1=1M")
    == "denoise=2,scale=640x360,fps=24,av1=1000k"
}

test "a step that's repeated or changes nothing is kept" {
  expect steps_of("source=a,fps=24,fps=24,scale=1080p") == "fps=24,fps=24,scale=1920x1080"
}

test "an unknown option keeps its place and its spelling, even in a preset" {
  expect jobs_of(["source=a,FPS=024,deinterlace,preset=tuned"])[0].steps
    == [:unknown("FPS=024", none), :deinterlace, :unknown("tune=film", none)]
}

test "a worker's memory is rounded down" {
  workers = manifest_of("worker x memory=2GiB\n\n # comment\nworker\ty  memory=2GB").workers
  expect workers.values().map(worker => worker.memory_mib) == [2048, 1907]
}

test "a line is only a comment if it starts with #" {
  read = manifest_of("#job x source=a\njob take#2 source=a,color=#fff").jobs.values()
  expect read.map(job => job.name) == ["take#2"] and read[0].steps == [:unknown("color=#fff", none)]
}

test "a line of the wrong form is refused" {
  expect mistake_in("task x source=a") == "task: expected worker, source, preset or job"
  expect mistake_in("job x source=a,fps=30\0x") == "the line has a control character"
  expect mistake_in(each("job x source=a,", "job x source=a,,fps=1")) == "an option is empty"
  expect mistake_in(each("job x", "job x source=a, fps=24"))
    == "expected KIND NAME OPTIONS, with no spaces among the options"

  var empty = Manifest()
  expect empty.add_line([0xff]) fails Mistake { message: "the line isn't UTF-8" }
}

test "a name is declared once, before it's used" {
  expect mistake_in("job x source=a\njob x source=b") == "x is already declared"
  expect mistake_in("preset small fps=1") == "small is already declared"
  expect mistake_in("source a size=4k,fps=1,seconds=1") == "a is already declared"
  expect mistake_in("job x source=c")
    == "source=c: expected a name that a valid line above declares"
  expect mistake_in("job x source=a,preset=a")
    == "preset=a: expected a name that a valid line above declares"
}

test "each kind of line has its own options" {
  expect mistake_in(each("job x fps=1", "job x source=a,source=b"))
    == "source has to be given exactly once"
  expect mistake_in(each("preset p source=a", "preset p preset=small", "preset p hdr,largest=4k"))
    == "a preset can only list steps"
  expect mistake_in("source c size=4k,fps=24") == "seconds has to be given exactly once"
  expect mistake_in("source c size=4k,fps=24,seconds=90m")
    == "seconds=90m: expected a whole number from 1 to 1000000000"
  expect mistake_in("worker w memory=1GiB,gpu") == "gpu: unknown option"

  memory = each("4096", "4GiBs", "-1GiB")
  expect mistake_in("worker w memory={memory}")
    == "memory={memory}: expected 1MiB or more, such as 8GiB"
}

test "a crop has to fit in the picture that reaches it" {
  crop = each("crop=1281x720", "crop=1280x721")
  expect mistake_in("job x source=a,scale=720p,{crop}")
    == "{crop}: the picture is only 1280x720 at that point"
  expect mistake_in("job x source=a,{crop},{crop},scale=720p") is none
  expect mistake_in("job x source=a,scale=720p,pad=4k,{crop},largest=4k") is none
}

test "a number with a comma isn't read as far as the comma" {
  option = each("fps=29,97", "h264=3,000k", "av1=2,5M", "scale=1920x1,080")
  expect mistake_in("job x source=a,{option}") == "{option}: a number can't have a comma"
}

test "a step is refused wherever a comma splits its digits" (step: Step, ending: List<u8>) {
  unit = ending.filter(byte => byte is '!'..='~' and byte != ',').utf8_lossy()
  if step is :unknown(_, _) { return }
  (key, some(value)) = "{step}".cut('=') else return
  for at in 1..value.size {
    if not value[at - 1].is_digit() or not value[at].is_digit() { continue }
    option = "{key}={value[..at]},{value[at..]}{unit}"
    expect mistake_in("job x {option},source=a") is not none
    expect mistake_in("job x source=a,hdr,{option}") is not none
    expect mistake_in("preset p {option}") is not none
  }
}

test "an unknown option can start with a digit, unless a known step has just ended in one" {
  written = each("h264=3000k,2pass", "h264=1k,4k", "deinterlace,2", "pad=8,8")
  expect steps_of("source=a,{written}") == written

  refused = each("fps=24,2pass", "denoise=3,10bit=1")
  expect mistake_in("job x source=a,{refused}") == "{refused}: a number can't have a comma"
}

test "a digit can follow a name or a preset that ends in one" {
  read = manifest_of("""
    source s1 size=4k,fps=24,seconds=1
    preset p1 denoise=3
    job x source=s1,2pass,preset=p1,10bit
    """)
  expect read.jobs.values()[0].steps.map(step => "{step}") == ["2pass", "denoise=3", "10bit"]
}

test "a comment that ends with a carriage return doesn't hide the job after it" {
  expect mistake_in("# for tv\rjob x source=a") == "the line has a control character"
}

test "a crop's message doesn't mention largest once a step has set the size again" {
  expect mistake_in("job x source=a,hdr,{each("scale", "crop")}=360p,crop=4k")
    == "crop=3840x2160: the picture is only 640x360 at that point"
}

test "a crop's message mentions largest if an unknown option came after the size was set" {
  (before, size) = each(
    ("hdr", "1920x1080"),
    ("scale=720p,preset=tuned,fps=24", "1280x720"),
    ("largest=3840x2159,hdr", "3840x2159"),
    ("scale=4k,hdr,largest=360p", "640x360"),
  )
  expect mistake_in("job x source=a,{before},crop=4k")
    == "crop=3840x2160: the picture is only {size} at that point"
      + "; if an unknown option makes it larger, say how large with largest=SIZE"
}

test "largest doesn't enlarge the picture until there's an unknown option" {
  expect mistake_in("job x source=a,largest=4k,crop=4k{each("", ",hdr")}")
    == "crop=3840x2160: the picture is only 1920x1080 at that point"
}

test "largest reaches each unknown option of its own job, wherever it's written" (size: FrameSize) {
  var written: List<Text> = ["hdr", "source=a", "deinterlace", "preset=tuned"]
  written.insert(each(0..=4), "largest={size}")
  read = jobs_of([written.join(","), "source=a,preset=tuned"])
  expect read[0].steps == [:unknown("hdr", size), :deinterlace, :unknown("tune=film", size)]
  expect read[1].steps == [:unknown("tune=film", none)]
}

test "largest is given once, with a valid size, even if nothing needs it" {
  job = each("job x source=a", "job x source=a,hdr")
  expect mistake_in("{job},largest=4k,largest={each("4k", "720p")}")
    == "largest can only be given once"

  option = each("largest", "largest=", "largest=8k", "largest=0x1", "largest=1x65537")
  expect mistake_in("{job},{option}")
    == "{option}: expected a size such as 1280x720 or 720p, up to 65536 each way"
}

test "largest isn't read as far as a comma in its size" {
  option = "largest=" + each("3840x2,160", "3,840x2160", "1920x1,080p", "3840x21,60", "3840x216,0")
  expect mistake_in("job x source=a,pad=4k,{option}") == "{option}: a number can't have a comma"
}

test "an unknown option can start with a digit after largest, unless that ends in one" {
  next = each("2pass", "10bit", "3d")
  expect steps_of("source=a,fps=24,largest=4k,{next}") == "fps=24,{next}"
  expect mistake_in("job x source=a,fps=24,largest=3840x2160,{next}")
    == "largest=3840x2160,{next}: a number can't have a comma"
}

test "a job gets the source and the preset that it names, whatever is in the name" {
  mark = Char(u8(each(0x21..=0x7e)))
  name = "a{mark}b"
  source = "source {name} size=4k,fps=24,seconds=60"
  preset = "preset {name} deinterlace"
  if mark == ',' {
    expect mistake_in(source) is not none and mistake_in(preset) is not none
    return
  }

  job = manifest_of("{source}\n{preset}\njob x source={name},preset={name}").jobs.values()[0]
  expect job.source.name == name and job.steps == [:deinterlace]
}

test "a job's or a worker's name can have a comma" {
  read = manifest_of("worker a,b memory=1GiB\njob c,d source=a")
  expect read.workers.keys() == ["a,b"] and read.jobs.keys() == ["c,d"]
}

test "a worker or a preset can be named like the plan's arrow" {
  expect mistake_in("worker => memory=1GiB\npreset => deinterlace\njob x source=a,preset==>")
    is none
}

test "a worker has one core, unless it states more" {
  read = manifest_of("""
    worker x memory=1GiB
    worker y cores=4,memory=1GiB
    worker z memory=1GiB,cores=65536
    """)
  expect read.workers.values().map(worker => worker.cores()) == [1, 4, 65_536]
}

test "cores is given once, as a whole number in range" {
  option = each("cores", "cores=", "cores=0", "cores=65537", "cores=+2", "cores=2x", "cores=1.5")
  expect mistake_in("worker w memory=1GiB,{option}")
    == "{option}: expected a whole number from 1 to 65536"
  expect mistake_in("worker w cores=2,memory=1GiB,cores=2") == "cores can only be given once"
  expect mistake_in("worker w memory=1GiB,cores=1,024") == "024: unknown option"
  expect mistake_in("worker w cores=2") == "memory has to be given exactly once"
}

test "cores is an unknown option in a job" {
  expect jobs_of(["source=a,cores=2"])[0].steps == [:unknown("cores=2", none)]
}

test "due can be anywhere in a job, and isn't a step" {
  var written: List<Text> = ["deinterlace", "source=a", "preset=small"]
  written.insert(each(0..=3), "due=1h30m5s")
  job = jobs_of([written.join(",")])[0]
  expect job.due == 5405 and job.steps == jobs_of(["source=a,deinterlace,preset=small"])[0].steps
}

test "a source's due time is for its jobs that give none" {
  read = manifest_of("""
    source c size=4k,due=90m,fps=24,seconds=1
    job inherited source=c
    job sooner source=c,due=1m
    job later source=c,due=2h
    job whenever source=a
    """)
  expect read.jobs.values().map(job => job.due) == [5400, 60, 7200, none]
}

test "due is given once, with a valid time" {
  line = each("job x source=a", "source c size=4k,fps=24,seconds=1")
  expect mistake_in("{line},due=1h,due={each("1h", "2h")}") == "due can only be given once"

  option = each("due", "due=", "due=90", "due=0s", "due=1000001h")
  expect mistake_in("{line},{option}")
    == "{option}: expected a time such as 36h, 90m or 1h30m5s, from 1s to 1000000h"
}

test "a preset or a worker can't have a due time" {
  expect mistake_in("preset p fps=24,due=1h") == "a preset can only list steps"
  expect mistake_in("worker w memory=1GiB,due=1h") == "due=1h: unknown option"
}

test "due isn't read as far as a comma in its time" {
  option = each("due=1h,30m", "due=1,000h", "due=5s,2pass")
  expect mistake_in("job x source=a,{option}") == "{option}: a number can't have a comma"
  expect mistake_in("source c size=4k,fps=24,seconds=1,due=1h,30m") == "30m: unknown option"
}
