import ./fixtures { jobs_of }

test "forks are indented, and each output is named at its last step" {
  requested = jobs_of([
    "source=a,deinterlace,fps=1,denoise=1,av1=1k",
    "source=a,deinterlace,fps=1,denoise=1,av1=2k",
    "source=a,deinterlace,fps=2,av1=1k",
    "source=a,deinterlace",
    "source=a,deinterlace",
    "source=b,hdr",
  ])
  expect draw(Tree.of(requested)) == [
    "decode a",
    "deinterlace => j3 => j4",
    "├─ fps=1",
    "│  denoise=1",
    "│  ├─ av1=1k => j0",
    "│  └─ av1=2k => j1",
    "└─ fps=2",
    "   av1=1k => j2",
    "decode b",
    "hdr (unknown option) => j5",
  ]
}
