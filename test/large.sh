#!/bin/sh
# Runs the built program, $PROGRAM, on many records and on the largest pipelines that it accepts.
set -eu

repeated() { yes -- "$2" | head -n "$1" | tr -d '\n'; }

# Runs every command on the pipeline in large.pipe. Compare fails unless the versions agree.
try_all() {
  "$PROGRAM" compile large.pipe > compiled
  "$PROGRAM" compare large.pipe "$1" > compared
  "$PROGRAM" run large.pipe "$1" > out
}

seq 500000 | sed 's/.*/{"n":&}/' > many
cat > large.pipe <<'END'
source s
output top = s | flatten [n, 1] as m | group by k: n % 1000 {t: sum(m)} | sort by t desc | limit 1
END
try_all many
echo '{"k":0,"t":125250500}' | diff - out

# Counting the words of one long text takes about a second.
echo "{\"body\":\"$(repeated 500000 'to be or not to be ')\"}" > book
cat > large.pipe <<'END'
source s
output top = s | flatten split(body, " ") as word | group by word {n: count()} | limit 1
END
timeout 60 "$PROGRAM" run large.pipe book > out
echo '{"word":"to","n":1000000}' | diff - out

# However a step reads, builds or compares a record with very many fields, it takes a second or two.
echo "{$(seq 500000 | sed 's/.*/"f&":&/' | paste -s -d , -)}" > wide
while read -r steps; do
  echo "source s output a = s | $steps | limit 1 | map {f500000}" > large.pipe
  timeout 60 "$PROGRAM" run large.pipe wide > out || { echo "failed or too slow: $steps"; exit 1; }
  echo '{"f500000":500000}' | diff - out
done <<'END'
map {**it, f500000: 0, **it}
map {first: 0, **it}
map {**it, last: 0}
filter it == it and contains([it], it)
flatten [1, 2] as i | running {most: max(it)} | sort by it
flatten [1, 1] as i | group by whole: it {all: collect(it)} | map whole
END

# Each of these lookups takes a second or two, in a table that's in the pipeline or the input.
look_up() {
  echo "source s output a = s | $2 | group {found: count(r), total: sum(r)}" > large.pipe
  timeout 30 "$PROGRAM" run large.pipe "$1" > out || { echo "a lookup in $1 is too slow"; exit 1; }
  echo "$3" | diff - out
}

seq 1000000 | awk '{printf "{\"id\":%d,\"k\":\"c%d\"}\n", $1, $1 % 5000}' > codes
look_up codes "map {id, r: {$(seq 0 499 | sed 's/.*/c&: &/' | paste -s -d , -)}[k]}" \
  '{"found":100000,"total":24950000}'
look_up codes "filter contains([$(seq -s , -f '"c%g"' 0 2 9998)], k) | map {r: id % 5000}" \
  '{"found":500000,"total":1249500000}'

ids=$(seq 400000 | sed 's/.*/"user&"/' | paste -s -d , -)
by_id=$(seq 400000 | sed 's/.*/"user&":{"n":&}/' | paste -s -d , -)
echo "{\"ids\":[$ids],\"by_id\":{$by_id}}" > users
look_up users 'flatten ids as id | map {id, r: by_id[id].n}' '{"found":400000,"total":80000200000}'

# The longest chain, with the tallest expression at its end.
head -n 3 many > few
for step in 'flatten [n] as n' 'limit 5' 'sort by n'; do
  echo "source s output a = s $(repeated 999 "| $step ") | map {n: n $(repeated 998 '+ 1')}" > large.pipe
  try_all few
  printf '%s\n' '{"n":999}' '{"n":1000}' '{"n":1001}' | diff - out
  "$PROGRAM" run large.pipe few --first 2 > out
  printf '%s\n' '{"n":999}' '{"n":1000}' | diff - out
done

# The deepest values, at the end of the longest chain.
wrap="| map $(repeated 9 '{a:') it $(repeated 9 '}')"
for step in 'sort by it' 'group by k: it' 'filter it == it'; do
  echo "source s output a = s $(repeated 999 "$wrap") | $step" > large.pipe
  try_all few
done

{ echo 'source s'; seq 2000 | sed 's/.*/output a& = s | filter n > 1 | limit &/'; } > large.pipe
try_all few
test "$(grep -c '"n"' out)" = 3999
"$PROGRAM" run large.pipe many --first 3 > out
test "$(grep -c '"n"' out)" = 5997

# There may be more outputs than a process can have open files.
(ulimit -n 64; "$PROGRAM" run large.pipe many --into tables > summary)
test "$(grep -c '"complete":true' summary)" = 2000
test "$(cat tables/*.jsonl | wc -l)" -eq 2001000
sed -n 2,2001p many | diff - tables/a2000.jsonl
