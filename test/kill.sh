#!/bin/sh
# Kills the built program with a real SIGKILL at each link, unlink, rename and sync of each command,
# and then does the same to the recovery of each pattern that those kills leave. Every case has to
# have a link at once, and recovery has to give the old state or the new one.
set -eu

if ! strace -o /dev/null true 2> /dev/null; then
  echo "strace is missing, or can't trace here" > "$SKIP_FILE"
  exit 0
fi

bags() { "$PROGRAM" "$@"; }
fail() { echo "$scene: $1"; exit 1; }
names() { (cd "$1" && find . -type f | cut -c3- | LC_ALL=C sort); }
ids() { names "$1" | sed -n '/^rejected/d; s|.*/\([BC][0-9]*\).*|\1|p' | sort -u; }
state() { bags recover > /dev/null && bags list && names desk; }
copy() { rm -rf "$2" && cp -a "$1" "$2"; }

# kill_everywhere START THEN COMMAND...
# Runs the command on a copy of the desk START, killed at each call in turn, and calls THEN each time.
kill_everywhere() {
  start=$1 then=$2
  shift 2
  ids "$start" > known
  for call in linkat unlinkat renameat renameat2 fsync fdatasync; do
    count=1
    while true; do
      copy "$start" desk
      scene="$command: '$*' on $start, killed at $call $count"
      code=0
      strace -f -o /dev/null -e "inject=?$call:signal=KILL:when=$count" "$PROGRAM" "$@" \
        > /dev/null 2>&1 || code=$?
      [ $code = 0 ] && break
      [ $code = 137 ] || fail "it exited with $code"
      [ -z "$(ids desk | comm -13 - known)" ] || fail "a case is gone: $(names desk)"
      "$then"
      count=$((count + 1))
    done
  done
}

# Keeps one desk for each pattern that needs recovering, and the state that recovery gives it.
after_killed_command() {
  copy desk killed
  state > now || fail "recovery found a problem"
  cmp -s now old || cmp -s now new || fail "it's half done: $(cat now)"
  if [ "$(names killed)" != "$(names desk)" ]; then
    # A draft's name begins with a dot, and differs from run to run.
    leftover=leftovers/$(names killed | sed 's|/\..*|/draft|' | cksum | cut -d ' ' -f 1)
    copy killed "$leftover.desk"
    cp now "$leftover.state"
  fi
}

after_killed_recovery() {
  state > now || fail "the next recovery found a problem"
  cmp -s now "${start%.desk}.state" || fail "the next recovery decided otherwise: $(cat now)"
}

# kill_command PATTERNS COMMAND...
# PATTERNS is how many the command passes through, which shows that the kills reached every step.
kill_command() {
  patterns=$1
  shift
  command=$*
  mkdir leftovers
  copy desk before
  state > old
  bags "$@" > /dev/null
  state > new

  kill_everywhere before after_killed_command "$@"
  scene=$command
  [ "$(ls leftovers | grep -c desk)" = "$patterns" ] || fail "it didn't leave $patterns patterns"
  for left in $(ls leftovers | grep desk); do
    kill_everywhere "leftovers/$left" after_killed_recovery recover
  done
}

# The kills run side by side, each command's on its own copy, while this desk takes the command whole.
checks=
check() {
  folder=$(mktemp -d -p .)
  cp -a desk "$folder"
  (cd "$folder"; kill_command "$@") &
  checks="$checks $!"
  shift
  bags "$@" > /dev/null
}

bags init
bags found pram > /dev/null
bags claim pram > /dev/null
check 1 found skis
check 1 withdraw B2
check 1 claim skis
check 1 withdraw C2
check 3 match B1 C1
check 8 cancel B1 C1
check 1 amend B1 --tag 456
check 0 reject B1 C1
check 3 match B1 C1 --anyway
check 3 dispatch B1 C1

# With new details, the dispatched pair's cancellation has a rejection of its own to save.
check 1 amend C1 --route OSL
check 8 cancel B1 C1

bags match B1 C1 --anyway > /dev/null
bags dispatch B1 C1 > /dev/null
check 3 handover B1 C1

# An owner collects at the desk, with no dispatch.
for command in "found cot" "claim cot" "match B3 C3"; do bags $command > /dev/null; done
check 3 handover B3 C3

# A sweep withdraws one bag at a time, so with one to go it's done whole or not at all.
bags found sled --date 2020-01-01 > /dev/null
check 1 sweep

# A swept bag, a withdrawn claim and a delivered pair go back to waiting.
check 1 reopen B4
check 1 reopen C2
check 3 reopen C3

status=0
for pid in $checks; do wait "$pid" || status=1; done
exit $status
