worker large memory=3GiB
worker small memory=1GiB

source feature.mov size=4k,fps=24000/1001,seconds=7200
preset hd denoise=3,scale=720p,fps=ntsc-film

job web     source=feature.mov,preset=hd,h264=3M
job partner source=feature.mov,denoise=3,scale=1280x720,fps=48000/2002,avc=3000k
job legacy  source=feature.mov,denoise=3,scale=720p,fps=23.976,h264=3M
job tv      source=feature.mov,denoise=3,h265=15M
job trial   source=feature.mov,preset=hd,grain=8,h264=3M
