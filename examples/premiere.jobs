worker w memory=8GiB,cores=8

source film.mov size=1080p,fps=24,seconds=7200,due=4h

job review  source=film.mov,denoise=3,scale=360p,h264=1M,due=30m
job web     source=film.mov,denoise=3,h264=6M
job archive source=film.mov,denoise=3,av1=4M
