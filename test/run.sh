#!/bin/sh
# Runs the built program, $PROGRAM, on real files.
set -eu

mkdir reel
printf aaaaaaaa > reel/1.raw
printf XXXXXXXX > reel/2.raw
printf eeeeeeee > reel/3.raw

test "$("$PROGRAM" reel init --width 4 --height 2 --format gray)" = "3 frames of 4x2 gray"

"$PROGRAM" reel repair 2:2x2+1+0
test "$(cat reel/2.raw)" = XccXXccX

"$PROGRAM" reel withdraw 1
test "$(cat reel/2.raw)" = XXXXXXXX
