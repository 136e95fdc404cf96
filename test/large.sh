#!/bin/sh
# Runs the built program on many rules, two very long ones, the deepest one and a huge amount.
set -e
languages=$(dirname "$0")/../languages

# Drafts the file `rules` in both layouts, and checks how often a text appears.
expect_count() {
  for layout in "" "--columns 40"; do
    "$PROGRAM" rules "$languages"/*.lang $layout > drafts
    found=$(grep -oF -- "$1" drafts | wc -l)
    [ "$found" -eq "$2" ] || { echo "expected $1 $2 times, and found it $found times"; exit 1; }
  done
}

repeat() { awk -v text="$1" -v count="$2" 'BEGIN { for (i = 0; i < count; i++) printf text, i }'; }

repeat 'rule r%d locked(key) if stolen(key) and (locked(garage) or not exceeds(damage, CHF 7.05))\n' 5000 > rules
expect_count 7.05 20000

{ echo 'rule long locked(key) if stolen(key)'; repeat ' or exceeds(damage, CHF %d.05)' 20000; } > rules
expect_count .05 80000

{ echo 'rule shared locked(key) if stolen(key)'; repeat ' or located_in(key, garage)' 20000; } > rules
expect_count autorimessa 20000

{
  echo 'rule deep locked(key) if'
  repeat 'exceeds(damage, CHF 7.05) and (' 99
  echo 'exceeds('; repeat 'of(key, ' 99; echo damage; repeat ')' 99; echo ', CHF 7.05)'
  repeat ')' 99
} > rules
expect_count 7.05 400

{ printf 'rule huge exceeds(damage, CHF 1'; repeat 987 100000; echo ')'; } > rules
expect_count "'987" 400000
