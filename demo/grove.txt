0 1 . . . . . .
0 2 . . 3 . . .
0 2 . . . . # .
1 3 . . . 1 . .
. . . * . . . .
