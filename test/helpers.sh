# What run.sh and costs.sh share. Each of them starts in an empty folder, with the built program in
# $PROGRAM, and stops at its first failure.

fail() {
  printf '%s\n' "$1"
  exit 1
}

# Looks for some text in the file `out`.
expect_text() {
  grep -qF -- "$1" out || fail "expected '$1', but got: $(tail -n 20 out)"
}

# Takes a script that needs a second or two, some text from its summary, and any options. It leaves
# the summary in `out`. The limit is on processor time, so a busy machine is fine.
expect_quick() {
  script=$1 text=$2
  shift 2
  (ulimit -t 20; exec "$PROGRAM" "$script" "$@" --show summary > out) ||
    fail "$script failed or was slow"
  grep -qF -- "$text" out || fail "$script should print '$text', but got: $(tail -n 20 out)"
}
