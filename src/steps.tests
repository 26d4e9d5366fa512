fn step_of(text: Str) -> Step {
  [option] = options.split(text, StepKey.all, key => key.name) else panic("expected one option")
  read_step(option.key else panic("expected a known key"), option)
}

test step_of {
  "deinterlace" => :deinterlace
  "denoise=10"  => :denoise(10)
  "scale=360p"  => :scale(FrameSize { width: 640, height: 360 })
  "scale=720p"  => :scale(FrameSize { width: 1280, height: 720 })
  "scale=1080p" => :scale(FrameSize { width: 1920, height: 1080 })
  "scale=2160p" => :scale(FrameSize { width: 3840, height: 2160 })
  "crop=4k"     => :crop(FrameSize { width: 3840, height: 2160 })
  "fps=pal"     => :fps(FrameRate(25, 1))
  "h264=800000" => :encode(:h264, 800_000)
  "avc=800k"    => :encode(:h264, 800_000)
  "h265=0.8M"   => :encode(:h265, 800_000)
  "hevc=1"      => :encode(:h265, 1)
  "av1=1.50k"   => :encode(:av1, 1500)
}

test "different words for the same work give the same step" {
  expect "{step_of(each("scale=720p", "scale=1280x720", "scale=01280x0720"))}" == "scale=1280x720"
  expect "{step_of(each("crop=4k", "crop=2160p"))}" == "crop=3840x2160"
  expect "{step_of(each("h264=2.5M", "avc=2500k", "h264=2500000"))}" == "h264=2500k"
  expect "{step_of(each("h265=1.001k", "hevc=1001"))}" == "h265=1001"
  expect "{step_of(each("fps=ntsc-film", "fps=48000/2002"))}" == "fps=24000/1001"
}

test "a number that can only be read in part is refused" {
  text = each("denoise=3.5", "scale=1280x720p", "crop=1x2x3", "av1=3Mb", "av1=3kk", "h264=1.0005k")
  expect step_of(text) fails Mistake { .. }
}

test "a number that's out of range is refused" {
  text = each("denoise=0", "denoise=11", "scale=0x1", "crop=1x65537", "av1=0", "av1=9999999999999M")
  expect step_of(text) fails Mistake { .. }
}

test "a missing or unwanted value is refused" {
  expect step_of(each("fps", "fps=", "scale=1280", "scale=x720", "av1=k")) fails Mistake { .. }
  expect step_of("deinterlace=0") fails Mistake { message: "deinterlace=0: expected no value" }
}

test "a printed step reads back the same" (step: Step) {
  // frame_rate.tests covers rates, which can be too high to read.
  if step is not (:unknown(_, _) | :fps(_)) { expect step_of("{step}") == step }
}
