#!/bin/sh
# Runs rules that are far larger than any real tax through the built program, $PROGRAM.
set -eu

# 1 000 brackets, whose rates alternate. Each gives a band, and the tax-free start gives one more.
{
  echo 'household "A": shares = 2.5 brackets scale'
  seq 1000 | awk '{ print ($1 % 2 ? "10%" : "20%"), "above", $1 * 100 }'
  echo 'tax = shares * scale(income / shares)'
} > brackets.rules
"$PROGRAM" brackets.rules > out
test "$(grep -c '^Worked examples' out)" = 1000
grep -qF '250 001   and up  income × 0.2 - 12 550' out
"$PROGRAM" --public brackets.rules > out
test "$(grep -c '^<table class="example">' out)" = 1000
"$PROGRAM" --public --cents brackets.rules > out
test "$(grep -c '^<table class="example">' out)" = 1000

# 300 switches, each of which needs a second try, and 300 fees that each make a band of two incomes.
{
  echo 'household "A" tax = 0'
  seq 300 | sed 's/.*/+ 0.1% * income * min(1, max(income - &0000, 0))/'
  seq 300 | sed 's/.*/+ (if income >= &5000 then 30 else 0) + 50 * min(1, max(0, income - &5000))/'
} | "$PROGRAM" - > out
test "$(grep -c 'the tax rises by' out)" = 900

# 5 000 households, each with one point where earning more leaves less.
{
  seq 5000 | awk '{ print "household \"" $1 "\": limit =", $1 }'
  echo 'tax = if income > limit then 61 else 0'
} > households.rules
"$PROGRAM" households.rules > out
test "$(grep -c "what's left falls" out)" = 5000
"$PROGRAM" --public households.rules > out
test "$(grep -c 'ce qui reste tombe' out)" = 5000

# 20 000 rules, which are all shown.
{
  echo 'household "A"'
  seq 20000 | sed 's/.*/rule& = & show rule& as "Ligne &"/'
  echo 'tax = max(0, income - 5)'
} | "$PROGRAM" --public - > out
test "$(grep -c '^<tr><th>Ligne ' out)" = 20000

# Numbers that no machine word could hold.
echo 'household "A" tax = max(0, income / 3 - 1 000 000 000 000 000 000 000 000 000 000 000 000 000)' |
  "$PROGRAM" - > out
grep -qF '3 000 000 000 000 000 000 000 000 000 000 000 000 001  ' out
echo 'household "A" tax = if income = 0 then 0 else income / 3 + 999 999 999 999 999 999 999 999.662' |
  "$PROGRAM" --public --cents - | sed "s/$(printf '\302\240')/ /g" > out
grep -qF '≈ 1 000 000 000 000 000 000 000 000 €' out

# One rule with a chain of $1 conditions, and another of $1 additions.
long_rule() {
  echo 'household "A" tax = if 0 < 1'
  seq "$1" | sed 's/.*/and 0 < 1/'
  echo 'then 0'
  seq "$1" | sed 's/.*/+ 1/'
  echo 'else 0'
}

long_rule 4000 | "$PROGRAM" - > out
grep -qF 'and up  4 000' out

code=0
long_rule 500000 | "$PROGRAM" - > out 2> err || code=$?
test "$code" = 1
grep -qF 'is too long' err

# A scale of $1 brackets, applied to an amount that's above them all. 400 000 would overflow the stack.
long_scale() {
  echo 'household "A" brackets scale'
  seq "$1" | sed 's/.*/10% above &/'
  echo 'tax = scale(1 000 001)'
}

long_scale 50000 | "$PROGRAM" - > out
grep -qF 'and up  100 000' out

code=0
long_scale 400000 | "$PROGRAM" - > out 2> err || code=$?
test "$code" = 1
grep -qF 'line 50002, column 1: there are too many brackets' err
