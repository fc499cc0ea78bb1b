# An invented quartet movement. The first page has room for more, but ends at the rest in bar 60.
title Allegro and Presto
player Viola
paper A4
staff 7 mm
turn 3 s

meter 4/4
tempo 4 = 120
partial 1/4
8 8
4 4 4. 8 | 8*4 4 r4 | 2 8. 16 8. 16 | 4 r4 r4 8 8
4 4 4. 8 | 16*8 4 r4 | 3:2(8 8 8) 3:2(8 8 8) 4 4 | 2. r4
8*8 | 8*8 | 8 16 16 8 16 16 8*4 | 4 r8 8 4 r8 8
1 | 2 2 | 2. 4 | 4 r4 r2 | R*3
r8 8 8 8 4. 8 | 16*16 | 16*12 4 | 8 4 4 4 8 | 2 4.. 16
4 4 4 4 | 5:4(16*5) 4 6:4(16*6) 4 | 8*8 | 2 r4 4
4. 8 4. 8 | 8*4 2 | 16*8 8*4 | 4 4 2 | 1 | 1
8*8 | 8. 16 8. 16 4 4 | 16*16 | 4 r4 4 r4 | 2 r2 | R*6

meter 3/4
tempo 4 = 72
2. | 2 4 | 4. 8 8 8 | 2 r4 | 4 4 4 | 8. 16 2 | 32*8 4 4 | 2.
r4 4 4 | 3:2(8 8 8) 2 | 4. 8 4 | 2 8 8 | 16*12 | 4 4 r4 | R
2. | 2. | 4 8*4 | 2 4 | 8*6 | 4.. 16 4 | 2 4 | 2. | 4 r2

meter 6/8
tempo 4. = 132
8*6 | 8*6 | 4 8 4 8 | 4. r4. | 8*6 | 16*6 8*3 | 4 8 4 8 | 4. 4 r8
8*6 | 8*6 | 8. 16 8 8. 16 8 | 2. | 2. | 4. 8*3 | 16*12 | 4 r8 r4.
r8 8 8 r8 8 8 | r8 8 8 r8 8 8 | 4. 4. | 2:3(8 8) 2:3(8 8) | 8*6 | 4 8 4 8
16*12 | 16*12 | 8*6 | 4. r4. | R | 8*6 | 4 8 8*3 | 2. | 4. 4 8 | 8*6
8*6 | 8*6 | 4 8 4 8 | 4. r4. | 8*6 | 16*6 8*3 | 4 8 4 8 | 4. 4 r8
2. | 2. | 4. 4. | 4. 8*3 | 8*6 | 8*6 | 16*12 | 4 r8 4 r8 | 8*6 | 4 8 4 8
8*6 | 8*6 | 4. 4. | 8*6 | 16*12 | 8*3 4 r8 | R*4
r4. 8*3 | 8*6 | 4 8 4 8 | 8*6 | 16*12 | 16*12 | 4 8 4 8 | 2. | 2.
8*6 | 8*6 | 8. 16 8 8. 16 8 | 8*6 | 4. 4. | 8*6 | 4 r8 4 r8 | 2. | 4 r8 r4.
