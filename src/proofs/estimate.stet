part of estimate

// Whether `video` is what the node at `at` writes.
spec fn is_video_at(video: Video, nodes: [Node], at: Int) -> Bool {
  root_of(nodes, at) is some(:decode(source, _))
    and video.size == cost_model.size_after(source, steps_to(nodes, at))
    and video.rate == cost_model.rate_after(source, steps_to(nodes, at))
    and video.seconds == source.seconds
}
