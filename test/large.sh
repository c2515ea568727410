#!/bin/sh
# Runs the built program, $PROGRAM, on inputs that are too large for the other tests.
set -eu

. "$(dirname "$0")/helpers.sh"

# Prints a program's start, which gathers this many flags into x as the bits of a number.
pack() {
  echo 'set x 0'
  for i in $(seq "$1"); do printf 'flag f%d\nadd x x x\nadd x x f%d\n' "$i" "$i"; done
}

# The most that twenty flags can do is to give each combination an outcome of its own.
{ pack 20; echo 'return ok x=x'; } > program
"$PROGRAM" program > out
expect_line 'main: 1,048,576 outcomes in 1,048,576 combinations'
expect_line ' +1  ok x=524293 +f1,f18,f20'
[ "$(grep -c '^ *1  ok x=' out)" = 1048576 ]

# Trying every pair of alternatives here would take a million million steps.
{ pack 20; printf 'mul y x x\nadd y y x\nrem y y 7\nreturn ok y=y\n'; } > program
"$PROGRAM" program > out
awk 'NR > 2 { gsub(",", "", $1); print $3, $1 }' out | sort > counts
awk 'BEGIN {
  for (x = 0; x < 1048576; x++) count[(x * x + x) % 7]++
  for (y in count) print "y=" y, count[y]
}' | sort | diff - counts

# Forty flags would need two million million nodes. Half of the combinations leave before that.
{ echo 'jump_if f1 early'; pack 40; printf 'return ok x=x\nearly:\nreturn early\n'; } > program
code=0
"$PROGRAM" program > out || code=$?
[ "$code" = 1 ]
expect_line 'main: INCOMPLETE, as the diagrams outgrew their budget of 10,000,000 nodes'
expect_line '  549,755,813,888  early +f1'
expect_line '  Nothing is claimed about 549,755,813,888 of the 1,099,511,627,776 combinations\.'

# A hundred flags are far too many to run separately. The count is 100 choose 50.
{
  echo 'set on 0'
  for i in $(seq 100); do printf 'flag f%d\njump_unless f%d l%d\nadd on on 1\nl%d:\n' "$i" "$i" "$i" "$i"; done
  echo 'return ok on=on'
} > program
"$PROGRAM" program --stats > out
expect_line ' +100,891,344,545,564,193,334,812,497,256  ok on=50 .*'
expect_line '  It took 202 instructions and .*'

# A long program, with 100,000 branches. Each flag flips x an even number of times.
awk 'BEGIN {
  for (i = 0; i < 20; i++) print "flag f" i
  print "set x 0"
  for (i = 0; i < 100000; i++) print "jump_unless f" i % 20 " l" i "\nsub x 1 x\nl" i ":"
  print "return ok x=x"
}' > program
"$PROGRAM" program > out
expect_line ' +1,048,576  ok x=0   -'

# Two experiments hash sixty flags into buckets, and a switch keeps anyone from being in both. The
# diagrams are small, but every bucket of one has to be tried with every bucket of the other.
awk 'BEGIN {
  print "flag legacy\nset old legacy\nset a 0\nset b 0"
  for (i = 0; i < 60; i++) {
    print "flag f" i
    print "mul t f" i " " 1 + (i * 37) % 100 "\nadd a a t\nrem a a 101"
    print "mul t f" i " " 1 + (i * i * 53 + i) % 102 "\nadd b b t\nrem b b 103"
  }
  print "lt first a 10\nboth first first old\nlt second b 10\ngt second second old"
  print "jump_unless first fine\njump_unless second fine\nreturn clash\nfine:\nreturn ok"
}' > program
timeout 30 "$PROGRAM" program > out || { echo 'the two experiments were not finished'; exit 1; }
expect_line 'main: 1 outcome in 2,305,843,009,213,693,952 combinations'
expect_line '  2,305,843,009,213,693,952  ok +-'
