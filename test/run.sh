#!/bin/sh
# Tries the built program, $PROGRAM, on what a simulated machine can't show.
set -eu
. "$(dirname "$0")/helpers.sh"

# The source never ends, so this only finishes if the limits stop the reading.
cat > endless.pipe <<'END'
source ticks
counted = ticks | running {n: count()} | map {n}
output first = counted | limit 1
output later = counted | filter n % 1000 == 0 | limit 2
END
yes '{}' | timeout 60 "$PROGRAM" run endless.pipe > out
printf '%s\n' '# first' '{"n":1}' '# later' '{"n":1000}' '{"n":2000}' | diff - out

# Nothing limits this output, so it only appears if it's printed as it's made.
echo 'source ticks output all = ticks | filter true' > all.pipe
yes '{}' | timeout 5 "$PROGRAM" run all.pipe | head -n 3 > out
printf '%s\n' '{}' '{}' '{}' | diff - out

# These outputs have lost their limits, so it's --first that stops the reading.
sed 's/ | limit .*//' endless.pipe > unlimited.pipe
yes '{}' | timeout 60 "$PROGRAM" run unlimited.pipe --first 2 > out
printf '%s\n' '# first' '{"n":1}' '{"n":2}' '# later' '{"n":1000}' '{"n":2000}' | diff - out

# Input that can't be read at all is refused, with no output.
expect_error "fuse: .: it's a folder" "$PROGRAM" run endless.pipe .

# But --first 0 doesn't wait for a pipe, even one that has no writer yet.
mkfifo silent.fifo
timeout 60 "$PROGRAM" run unlimited.pipe silent.fifo --first 0 > out
printf '%s\n' '# first' '# later' | diff - out

"$PROGRAM" --help | grep -q usage
"$PROGRAM" --help | grep -q -e --first
"$PROGRAM" run --help | grep -q -e '--first N'
