#!/bin/sh
# Runs the built program, $PROGRAM, on real files.
set -eu

expect_refusal() {
  message=$1
  shift
  code=0
  "$PROGRAM" "$@" 2> err || code=$?
  test "$code" = 1
  grep -qF -- "$message" err || { echo "expected '$message', but got: $(cat err)"; exit 1; }
}

mkdir reel
printf aaaaaaaa > reel/1.raw
printf XXXXXXXX > reel/2.raw
printf eeeeeeee > reel/3.raw
inode=$(stat -c %i reel/2.raw)

test "$("$PROGRAM" reel init --width 4 --height 2 --format gray)" = "3 frames of 4x2 gray"

"$PROGRAM" reel repair 2:2x2+1+0
test "$(cat reel/2.raw)" = XccXXccX

"$PROGRAM" reel withdraw 1
test "$(cat reel/2.raw)" = XXXXXXXX
test "$(stat -c %i reel/2.raw)" = "$inode"

# A frame that shares its bytes with another name is never patched.
ln reel/2.raw backup
expect_refusal 'hard link' reel repair 1:1x1+0+0 2:1x1+0+0
ln -sf 3.raw reel/2.raw
expect_refusal 'link' reel repair 2:1x1+0+0
test "$(cat reel/1.raw backup reel/3.raw)" = aaaaaaaaXXXXXXXXeeeeeeee

# Losing the report doesn't lose the repair.
mv backup reel/2.raw
code=0
"$PROGRAM" reel repair 2:1x1+0+0 > /dev/full || code=$?
test "$code" = 3
test "$(cat reel/2.raw)" = cXXXXXXX

# An adopted frame is only read, so it may have another name, unless that one would be written.
printf kkkkkkkk > scan
ln -f scan reel/3.raw
touch -d @0 scan
test "$("$PROGRAM" reel adopt 3)" = "redid repair 2: 2:1x1+0+0 from 1 and 3"
test "$(cat reel/2.raw) $(stat -c %Y scan)" = "fXXXXXXX 0"
ln -f reel/2.raw reel/3.raw
expect_refusal 'hard link' reel adopt 3 --force
ln -sf 1.raw reel/3.raw
expect_refusal 'link' reel adopt 3 --force
test "$(cat reel/2.raw)" = fXXXXXXX

# Work can go on after the whole folder of saved pixels is lost.
mv scan reel/3.raw
rm -r reel/.retouch/originals
"$PROGRAM" reel adopt 2 --force 2> warnings
"$PROGRAM" reel recover 2>> warnings
"$PROGRAM" reel repair 2:1x1+1+0
"$PROGRAM" reel withdraw --all
test "$(cat reel/2.raw warnings)" = fXXXXXXX

# A repair keeps the history's permissions, and a backup from before it is only accepted by force.
chmod 640 reel/.retouch/history
cp reel/.retouch/history backup
"$PROGRAM" reel repair 2:1x1+1+0
test "$(stat -c %a reel/.retouch/history)" = 640
cp backup reel/.retouch/history
expect_refusal 'older than the saved pixels' reel withdraw --all
"$PROGRAM" reel recover --force
"$PROGRAM" reel withdraw --all
test "$(cat reel/2.raw)$(ls reel/.retouch/originals)" = ffXXXXXX
