#!/bin/sh
# Gives the built program, $PROGRAM, each kind of place for an image that a simulated disk doesn't
# show well: links, pipes, devices, folders and a huge file. It starts in an empty folder.
set -eu

refused() {
  code=0
  "$PROGRAM" build main.s "$1" 2> message || code=$?
  [ "$code" = 2 ]
  echo "rerun: $2" | diff - message
}

echo 'test a: ret' > main.s
"$PROGRAM" build main.s main.img

echo 'helper: ret' > util.s
ln -s util.s link
refused link "link: it isn't a rerun image"
refused /dev/stdout "/dev/stdout: it isn't a rerun image" >> util.s
echo 'helper: ret' | cmp - util.s

# This takes no room on the disk, and is too large to read.
dd if=/dev/null of=huge bs=1048576 seek=100000 2> /dev/null
refused huge "huge: it isn't a rerun image"
rm huge

ln -s main.s itself
refused itself "the image would replace its source"
mkdir folder
refused folder "folder: it's a folder"
mkfifo pipe
refused pipe "pipe: it's a pipe, a socket or a device that can't be used here"

# The link leads to no file at first, and then to an image.
ln -s target.img latest
for _ in 1 2; do
  "$PROGRAM" build main.s latest
  [ -L latest ]
  cmp main.img target.img
  echo damage >> target.img
done

"$PROGRAM" build main.s /dev/null
"$PROGRAM" build main.s /dev/stdout | cmp main.img -
"$PROGRAM" build main.s /dev/stdout > redirected
cmp main.img redirected
