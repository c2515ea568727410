#!/bin/sh
# Runs the built program, $PROGRAM, on full-sized services and on many samples. The reports have to
# be the very ones that the general machine writes on one core.
set -eu

# A program with a loop is left to the general machine, even if nothing enters the loop. The first
# line is a comment, and is replaced so that no other line moves.
expect_plain_report() {
  { sed '1s/.*/jump_if 0 spin/' "$1"; printf 'spin:\njump spin\n'; } > looping
  STET_CORES=1 "$PROGRAM" looping "$2" > plain
  STET_CORES=4 "$PROGRAM" "$1" "$2" > fast
  cmp plain fast
}

# awk's own random numbers differ from one awk to another.
random='function below(n) { seed = (seed * 16807 + 1) % 2147483647; return int(seed / 64) % n }'

# Prints a service with this many flags and rules, of which one in $3 tests a distant flag.
service() {
  awk -v flags="$1" -v rules="$2" -v far="$3" "$random"'
  function flag(rule) { return "f" (below(far) ? int(rule * flags / rules) + below(3) : below(flags)) % flags }
  BEGIN {
    print "# A service"
    for (i = 0; i < flags; i++) print "flag f" i
    print "input a\ninput b\nset risk 50\nset factors 1\nset days 30"
    for (i = 0; i < rules; i++) {
      print (below(2) ? "ge t a " : "lt t b ") below(100) "\nboth t t " flag(i) "\njump_unless t l" i
      if (below(2)) print "jump_if " flag(i) " l" i
      kind = below(10)
      if (kind < 3) print "add risk risk " 1 + below(12) "\nmin risk risk 100"
      else if (kind < 6) print "sub risk risk " 1 + below(12) "\nmax risk risk 0"
      else if (kind < 7) print "add factors factors 1\nmin factors factors 4"
      else if (kind < 8) print "sub factors factors 1\nmax factors factors 0"
      else if (kind < 9) print "set days " below(5)
      else print "gt t risk " 80 + below(20) "\njump_if t refuse"
      print "l" i ":"
    }
    print "div band risk 20\nreturn ok band=band factors=factors days=days\nrefuse:\nreturn refused"
  }'
}

people() {
  awk -v count="$1" "$random"'
  BEGIN { for (i = 0; i < count; i++) print "p" i " a=" below(101) " b=" below(101) }'
}

people 8 > few
service 20 200 7 > program
expect_plain_report program few

# With any more rules, the general machine takes minutes.
service 40 60 7 > program
expect_plain_report program few

# A small program, with enough samples for many batches and for values to be forgotten.
people 30000 > crowd
service 8 14 3 | sed 's/set risk 50/set risk a/' > program
expect_plain_report program crowd

# Each of the last few reports is too long for a batch that was sized for the earlier ones.
awk 'BEGIN {
  print "# Gathers the flags into a number, if the input says to\ninput a\nset x 0\njump_unless a end"
  for (i = 0; i < 17; i++) print "flag flag" i "\nadd x x x\nadd x x flag" i
  print "end:\nreturn ok x=x"
}' > program
awk 'BEGIN { for (i = 0; i < 5000; i++) print "p" i " a=" (i >= 4000 && i < 4003) }' > crowd
expect_plain_report program crowd
