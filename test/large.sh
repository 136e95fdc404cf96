#!/bin/sh
# Runs the built program on many rules, two very long ones, the deepest one, a huge amount,
# a long chain of references, many exclusions, and extracts of those.
set -e
languages=$(dirname "$0")/../languages

# Drafts the file `rules` in both layouts, and checks how often a text appears. $3 has any options.
expect_count() {
  for layout in "" "--columns 40"; do
    "$PROGRAM" rules "$languages"/*.lang $layout $3 > drafts
    found=$(grep -oF -- "$1" drafts | wc -l)
    [ "$found" -eq "$2" ] || { echo "expected $1 $2 times, and found it $found times"; exit 1; }
  done
}

repeat() { awk -v text="$1" -v count="$2" 'BEGIN { for (i = 0; i < count; i++) printf text, i }'; }

repeat 'rule r%d locked(key) if stolen(key) and (locked(garage) or not exceeds(damage, CHF 7.05))\n' 5000 > rules
expect_count 7.05 20000

{ echo 'rule long locked(key) if stolen(key)'; repeat ' or exceeds(damage, CHF %d.05)' 20000; } > rules
expect_count .05 80000

{ echo 'rule shared locked(key) if stolen(key)'; repeat ' or located_in(key, garage)' 20000; } > rules
expect_count autorimessa 20000

{
  echo 'rule deep locked(key) if'
  repeat 'exceeds(damage, CHF 7.05) and (' 99
  echo 'exceeds('; repeat 'of(key, ' 99; echo damage; repeat ')' 99; echo ', CHF 7.05)'
  repeat ')' 99
} > rules
expect_count 7.05 400

{ printf 'rule huge exceeds(damage, CHF 1'; repeat 987 100000; echo ')'; } > rules
expect_count "'987" 400000

# A chain of definitions, each citing the next twice.
awk 'BEGIN { for (i = 1; i < 10000; i++) print "define D_" i " if @D_" i + 1 " or not @D_" i + 1 }' > chain
{ cat chain; echo 'define D_10000 if locked(key)'; } > rules
expect_count D_ $((10000 + 4 * (10000 + 2 * 9999)))
expect_count D_ $((9999 + 4 * (9999 + 2 * 9998))) '--only D_2'

# Drafts the chain with the given last condition, and checks the exit code. $3 has any options.
expect_exit() {
  { cat chain; echo "define D_10000 if $1"; } > rules
  code=0
  "$PROGRAM" rules "$languages"/*.lang $3 > drafts 2> errors || code=$?
  [ "$code" -eq "$2" ] || { echo "$1 gave exit code $code"; exit 1; }
}

expect_exit 'locked(boat)' 1
[ "$(grep -c '^NOT DRAFTED: it depends on D_[0-9]*\.$' drafts)" -eq 9999 ]
[ "$(grep -c '(for D_10000)$' errors)" -eq 4 ]

expect_exit 'locked(boat)' 1 '--only D_2'
[ "$(grep -c '^NOT DRAFTED' drafts)" -eq 9999 ]
[ "$(grep -c '(for D_10000)$' errors)" -eq 4 ]

expect_exit @D_1 2
[ ! -s drafts ]
[ "$(grep -o 'D_[0-9]*' errors | sort -u | wc -l)" -eq 10000 ]

{
  repeat 'rule r%d locked(key)\n' 10000
  echo 'rule last locked(key) define everywhere if stolen(key) excludes'
  repeat 'r%d, ' 10000; echo last
  repeat 'define d%d if stolen(key) excludes last\n' 10000
} > rules
expect_count ' everywhere' $((1 + 4 * 10002))
expect_count '== ' 10001 "--only $(repeat 'r%d,' 10000)r0"
