job                program    answers       bytes      cycles  speed
join, equal sizes  scalar     249,818   7,999,224  12,929,757   1.0x
                   galloping  249,818   7,999,224  17,361,076   0.7x
                   streams    249,818   7,999,224   2,413,412   5.4x
join, 1 to 1000    scalar         251   3,998,528   2,011,414   1.0x
                   galloping      251     435,904     366,241   5.5x
                   streams        251     435,904     274,493   7.3x
merge              scalar     750,085   7,999,224  15,101,773   1.0x
                   galloping  750,085   7,999,224  15,101,773   1.0x
                   streams    750,085   7,999,224   4,000,359   3.8x
(a or b) and c     scalar       4,359   4,160,848   2,519,615   1.0x
                   galloping    4,359   2,063,696   2,246,770   1.1x
                   streams      4,359   2,064,080     642,572   3.9x
count triangles    scalar      10,000  42,763,816  66,068,083   1.0x
                   galloping   10,000  42,763,816  84,009,491   0.8x
                   streams     10,000  42,763,816  26,613,334   2.5x
join, foreign key  scalar     500,548   5,004,384   7,158,959   1.0x
                   galloping  500,548   5,004,384   7,254,883   1.0x
                   streams    500,548   5,004,384   2,863,560   2.5x
join, both repeat  scalar     500,723   2,002,352   7,342,439   1.0x
                   galloping  500,723   2,002,352   7,431,286   1.0x
                   streams    500,723   2,002,352   2,793,121   2.6x

join, equal sizes    program    answers      bytes      cycles  speed
default              scalar     249,818  7,999,224  12,929,757   1.0x
                     galloping  249,818  7,999,224  17,361,076   0.7x
                     streams    249,818  7,999,224   2,413,412   5.4x
free mispredictions  scalar     249,818  7,999,224   6,332,889   1.0x
                     galloping  249,818  7,999,224   9,367,576   0.7x
                     streams    249,818  7,999,224   2,413,400   2.6x
slow stream unit     scalar     249,818  7,999,224  12,929,757   1.0x
                     galloping  249,818  7,999,224  17,361,076   0.7x
                     streams    249,818  7,999,224  14,059,807   0.9x
no reading ahead     scalar     249,818  7,999,224  18,929,124   1.0x
                     galloping  249,818  7,999,224  23,360,443   0.8x
                     streams    249,818  7,999,224   8,412,714   2.3x
1-byte port          scalar     249,818  7,999,224  12,930,017   1.0x
                     galloping  249,818  7,999,224  17,361,336   0.7x
                     streams    249,818  7,999,224   7,999,304   1.6x

