#!/bin/sh
# The built program, $PROGRAM, has to exit with 101 if any of its report can't be written.
set -eu

[ -w /dev/full ] || { echo 'there is no /dev/full' > "$SKIP_FILE"; exit 0; }

expect_lost() {
  code=0
  "$PROGRAM" "$@" > /dev/full 2> err || code=$?
  [ "$code" = 101 ] || { echo "$*: expected exit code 101, but got $code"; exit 1; }
  grep -q "couldn't write" err
}

echo 'bad enrolled_with_no_way_to_sign_in' > harms
expect_lost --demo --rollout harms
expect_lost --demo --budget 0

# Each kind of report, short and long, is cut off at its first byte, its last, and some between.
python3 - <<'END'
import os, random, resource, signal, subprocess

for name, text in {
    "program": "flag a\nflag b\ninput n\njump_if a shut\nreturn ok n=n\nshut:\nreturn locked",
    "one": "p n=0",
    "many": "".join(f"p{i} n={i}\n" for i in range(20_000)),
    "safe": "",
    "risky": "bad locked\nnever a,b",
}.items():
    with open(name, "w") as file:
        file.write(text)

def run(arguments, out, **options):
    command = [os.environ["PROGRAM"], *arguments.split()]
    return subprocess.run(command, stdout=out, stderr=subprocess.PIPE, timeout=60, **options)

# Python ignores SIGXFSZ, so a write past the limit just fails, as it does on a full disk.
def exit_code_with_room(arguments, room):
    limit = lambda: resource.setrlimit(resource.RLIMIT_FSIZE, (room, room))
    with open("out", "w") as out:
        return run(arguments, out, preexec_fn=limit, restore_signals=False).returncode

rng = random.Random(1)
for options, verdict in [
    ("", 0), ("--alone a", 0), ("--budget 0", 1), ("--rollout safe", 0), ("--rollout risky", 3),
    ("--rollout risky --stats", 3), ("--rollout risky --brief", 3), ("--rollout safe --brief", 0),
    ("--rollout safe --budget 0", 1), ("--rollout risky --budget 0", 1),
]:
    for samples in ["one", "many"]:
        arguments = f"program {samples} {options}"
        size = len(run(arguments, subprocess.PIPE).stdout)
        for room in [size, size - 1, 0, rng.randrange(size), rng.randrange(size)]:
            code = exit_code_with_room(arguments, room)
            assert code == (verdict if room == size else 101), (arguments, room, size, code)

        # A closed pipe still ends it quietly, whether or not SIGPIPE is ignored.
        reader, writer = os.pipe()
        os.close(reader)
        for is_default, expected in [(True, -signal.SIGPIPE), (False, 141)]:
            ended = run(arguments, writer, restore_signals=is_default)
            assert (ended.returncode, ended.stderr) == (expected, b""), ended
        os.close(writer)
END
