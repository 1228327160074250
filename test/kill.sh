#!/bin/sh
# Kills the built program with a real SIGKILL at each link, unlink, rename and sync of each command.
# Every case has to have a link at once, and recovery has to give the old state or the new one.
set -eu

if ! strace -o /dev/null true 2> /dev/null; then
  echo "strace is missing, or can't trace here" > "$SKIP_FILE"
  exit 0
fi

bags() { "$PROGRAM" "$@"; }
fail() { echo "$command, killed at $call $count: $1"; exit 1; }
state() { bags recover > /dev/null && bags list && find desk -type f | sort; }
restore() { rm -rf desk && cp -a start desk; }

check() {
  command=$*
  rm -rf start && cp -a desk start
  state > old
  bags "$@" > /dev/null
  state > new
  kills=0
  for call in linkat unlinkat renameat renameat2 fsync fdatasync; do
    count=1
    while restore; do
      code=0
      strace -f -o /dev/null -e "inject=?$call:signal=KILL:when=$count" "$PROGRAM" "$@" \
        > /dev/null 2>&1 || code=$?
      [ $code = 0 ] && break
      [ $code = 137 ] || fail "it exited with $code"
      for id in B1 C1; do
        find desk -path desk/rejected -prune -o -name "$id*" -print | grep -q . || fail "$id is gone"
      done
      state > now || fail "recovery found a problem"
      cmp -s now old || cmp -s now new || fail "it's half done: $(cat now)"
      count=$((count + 1))
      kills=$((kills + 1))
    done
  done
  echo "$command: $kills kills"
  [ $kills -gt 0 ]
}

bags init
bags found pram > /dev/null
bags claim pram > /dev/null
check found skis
check withdraw B2
check match B1 C1
check cancel B1 C1
check amend B1 --tag 456
check reject B1 C1
check match B1 C1 --anyway
check dispatch B1 C1
check handover B1 C1
