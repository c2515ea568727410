# What the scripts share. It has no #! line, so it isn't run as one of them.

# How many seconds expect_exit allows. A script may lower it.
time_limit=120

# Runs $PROGRAM with the arguments after the first, saves what it prints in the files out and err,
# and checks its exit code.
expect_exit() {
  expected_code=$1
  shift
  code=0
  timeout "$time_limit" "$PROGRAM" "$@" > out 2> err || code=$?
  if [ "$code" != "$expected_code" ]; then
    echo "$*: expected exit code $expected_code, but got $code: $(cat err)"
    exit 1
  fi
}

# Some whole line of the file out has to match the pattern.
expect_line() {
  if ! grep -qxE -- "$1" out; then
    echo "expected '$1', but got:"
    head -n 5 out
    echo ...
    tail -n 12 out
    exit 1
  fi
}
