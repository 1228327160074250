#!/bin/sh
# Runs the built program, $PROGRAM, on a real disk. It starts in an empty folder.
set -eu

bags() { "$PROGRAM" "$@"; }

same() {
  [ "$1" = "$2" ] || { echo "expected '$2', but got '$1'"; exit 1; }
}

links() { (cd desk && echo $(find . -type f | cut -c3- | LC_ALL=C sort)); }

bags init
same "$(bags found 'black suitcase' --tag 12?456)" B1
same "$(bags claim 'black suitcase' --tag KL123456)" C1
same "$(links)" "claimed/C1 found/B1"

# A rejection is one more name for the bag's file.
same "$(bags claim 'black rucksack')" C2
bags reject B1 C2 > /dev/null
test desk/found/B1 -ef desk/rejected/B1+C2.*
