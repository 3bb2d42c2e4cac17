#!/bin/sh
# Tries `run --into` in the built program, $PROGRAM, on endless sources and a real disk.
set -eu
. "$(dirname "$0")/helpers.sh"

# Reading stops once the limits are full.
echo 'source s output a = s | limit 1 output b = s | limit 2' > few.pipe
yes '{}' | timeout 60 "$PROGRAM" run few.pipe --into made/tables > out
printf '%s\n' '{}' '{}' | diff - made/tables/b.jsonl
mkdir before
cp made/tables/* before

# It stops for --first too, and then only a complete output replaces its file.
yes '{}' | timeout 60 "$PROGRAM" run few.pipe --first 1 --into made/tables > out
echo '{}' | diff - made/tables/b.jsonl.partial
diff -x '*.partial' before made/tables

# Standard input that can't be read at all makes no folder.
expect_error "fuse: standard input: it's a folder" "$PROGRAM" run few.pipe --into new < .
expect_error "fuse: standard input: it's a folder" "$PROGRAM" run few.pipe --first 0 --into new < .
test ! -e new

# A write fails, whether the output keeps growing or has just a few records.
for chain in 's' 's | limit 1000'; do
  echo "source s output a = s | filter false output b = $chain" > grows.pipe
  yes '{"n":1}' | (
    ulimit -f 4
    expect_error "fuse: made/tables/b.jsonl.partial: it's too large" \
      "$PROGRAM" run grows.pipe --into made/tables
  )
  diff -x '*.partial' before made/tables
done

# A run that's waiting for more input keeps others out, until it's killed.
rm made/tables/*.partial
mkfifo records.fifo
exec 3<> records.fifo
echo '{"n":1}' >&3
"$PROGRAM" run few.pipe records.fifo --into made/tables 3>&- &
waiting=$!
trap 'kill -9 $waiting' EXIT
timeout 60 sh -c 'until test -s made/tables/b.jsonl.partial; do sleep 0.1; done'
expect_error 'fuse: another run is still writing into made/tables' \
  "$PROGRAM" run few.pipe --into made/tables < /dev/null
echo '{"n":1}' | diff - made/tables/b.jsonl.partial
trap - EXIT
kill -9 $waiting
wait $waiting || true
diff -x '*.partial' before made/tables

# So does one whose standard input is a pipe that has had nothing yet.
"$PROGRAM" run few.pipe --into silent < records.fifo > /dev/null 3>&- &
timeout 60 sh -c 'until test -e silent/b.jsonl.partial; do sleep 0.1; done'
expect_error 'fuse: another run is still writing into silent' \
  "$PROGRAM" run few.pipe --into silent < /dev/null
exec 3>&-
wait $!

# A run goes ahead after the one that was killed, and may replace its standard input's file.
"$PROGRAM" run few.pipe --into made/tables < made/tables/b.jsonl.partial > out
echo '{"n":1}' | diff - made/tables/b.jsonl
test "$(ls -A made/tables | paste -s -d ' ' -)" = 'a.jsonl b.jsonl'

# A link in the folder may be read, wherever it leads.
ln -s ../../before/b.jsonl made/tables/latest
"$PROGRAM" run few.pipe made/tables/latest --into made/tables > out
diff before/b.jsonl made/tables/b.jsonl

"$PROGRAM" --help | grep -q -e --into
"$PROGRAM" run --help | grep -q -e '--into FOLDER'
