job                program    answers       bytes      cycles  speed
join, equal sizes  scalar     249,818   7,999,224  13,179,612   1.0x
                   galloping  249,818   7,999,224  17,610,943   0.7x
                   streams    249,818   7,999,224   2,413,412   5.5x
join, 1 to 1000    scalar         251   3,998,528   2,011,715   1.0x
                   galloping      251     435,904     366,548   5.5x
                   streams        251     435,904     274,493   7.3x
merge              scalar     750,085   7,999,224  16,101,255   1.0x
                   galloping  750,085   7,999,224  16,101,255   1.0x
                   streams    750,085   7,999,224   4,000,359   4.0x
(a or b) and c     scalar       4,359   4,160,848   2,524,146   1.0x
                   galloping    4,359   2,064,080   2,251,858   1.1x
                   streams      4,359   2,064,080     642,572   3.9x
count triangles    scalar      10,000  42,763,816  65,002,922   1.0x
                   galloping   10,000  42,763,816  80,582,226   0.8x
                   streams     10,000  42,763,816  26,613,334   2.4x

join, equal sizes    program    answers      bytes      cycles  speed
default              scalar     249,818  7,999,224  13,179,612   1.0x
                     galloping  249,818  7,999,224  17,610,943   0.7x
                     streams    249,818  7,999,224   2,413,412   5.5x
free mispredictions  scalar     249,818  7,999,224   6,582,708   1.0x
                     galloping  249,818  7,999,224   9,617,395   0.7x
                     streams    249,818  7,999,224   2,413,400   2.7x
slow stream unit     scalar     249,818  7,999,224  13,179,612   1.0x
                     galloping  249,818  7,999,224  17,610,943   0.7x
                     streams    249,818  7,999,224  14,059,807   0.9x
no reading ahead     scalar     249,818  7,999,224  19,178,979   1.0x
                     galloping  249,818  7,999,224  23,610,310   0.8x
                     streams    249,818  7,999,224   8,412,714   2.3x
1-byte port          scalar     249,818  7,999,224  13,179,872   1.0x
                     galloping  249,818  7,999,224  17,611,203   0.7x
                     streams    249,818  7,999,224   7,999,304   1.6x

