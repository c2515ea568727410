#!/bin/sh
# Each command that README.md shows after a $ has to print just what's shown below it.
set -eu

project="$(dirname "$0")/.."
mkdir tmp
ln -s "$PROGRAM" tmp/allflags
ln -s "$project/demo" demo

python3 - "$project/README.md" <<'END'
import re, subprocess, sys, textwrap

with open(sys.argv[1]) as readme:
    steps = re.findall(r"^    \$ (.*)\n((?:    [^$].*\n|\n)*)", readme.read(), re.MULTILINE)

exit_codes = []
for command, shown in steps:
    ran = subprocess.run(command, shell=True, capture_output=True, text=True, timeout=60)
    assert (ran.stdout.rstrip(), ran.stderr) == (textwrap.dedent(shown).rstrip(), ""), ran
    if command.startswith("tmp/allflags"):
        exit_codes.append(ran.returncode)

# They're a report, one combination alone, a FAIL and a PASS.
assert exit_codes == [0, 0, 3, 0], exit_codes
END
