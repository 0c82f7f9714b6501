# The sun in sunset.png. Each line is a corner, X Y.
330 490
345 340
440 210
640 150
840 210
935 340
950 490
# The bottom edge sits on the horizon. It fades out at its ends, and stays crisp under the sun.
727 490 crisp
553 490
