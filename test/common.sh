# What the shell scripts here share. Each of them reads this with `.`.

# Takes an exit code and a command. It runs the command, saves what that prints in the files out and
# err, and fails unless it exits with that code.
expect_exit() {
  expected_code=$1
  shift
  code=0
  "$@" > out 2> err || code=$?
  if [ "$code" != "$expected_code" ]; then
    echo "$*: expected exit code $expected_code, but got $code: $(cat err)"
    return 1
  fi
}
