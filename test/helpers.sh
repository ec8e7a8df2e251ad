# Shared by the scripts, which run the built coach, $PROGRAM, on a real disk with real tools.
top=$PWD
home=$top/home
log=$top/log
coach=

stop_coach() {
  if [ -n "$coach" ]; then
    kill -KILL "$coach" 2> /dev/null || true
    wait "$coach" 2> /dev/null || true
    coach=
  fi
}
trap stop_coach EXIT

fail() {
  echo "$1. The coach said:"
  tail -n 30 "$log"
  exit 1
}

# Waits up to a minute for the coach to say this.
hear() {
  for _ in $(seq 1200); do
    if grep -qF -- "$1" "$log"; then return; fi
    sleep 0.05
  done
  fail "Expected: $1"
}

never_heard() {
  if grep -qF -- "$1" "$log"; then fail "Didn't expect: $1"; fi
}

watch_with() {
  stop_coach
  cd "$top"
  : > "$log"
  "$PROGRAM" "$@" "$home" >> "$log" 2>&1 &
  coach=$!
  hear "I'm watching"
  cd "$home/practice"
}

lesson() { watch_with start "$1"; }

# Makes own.lesson from the statements on standard input.
write_lesson() { { printf 'title Title\ntask Task\n' && cat; } > "$top/own.lesson"; }

passes() {
  hear "${1:-Passed. You reached the goal within the limits.}"
  wait "$coach" || fail "A pass should exit with 0"
  coach=
}

check_gives() {
  code=0
  "$PROGRAM" check "$home" >> "$log" 2>&1 || code=$?
  [ "$code" = "$1" ] || fail "Expected check to exit with $1, and not $code"
}
