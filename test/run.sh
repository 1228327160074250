#!/bin/sh
# Runs the built program, $PROGRAM, on a real disk. It starts in an empty folder.
set -eu

bags() { "$PROGRAM" "$@"; }

same() {
  [ "$1" = "$2" ] || { echo "expected '$2', but got '$1'"; exit 1; }
}

links() { (cd desk && echo $(find . -type f | cut -c3- | LC_ALL=C sort)); }

bags init
same "$(bags found 'black suitcase' --tag 12?456)" B1
same "$(bags claim 'black suitcase' --tag KL123456)" C1
same "$(links)" "claimed/C1 found/B1"

# A rejection is one more name for the bag's file.
same "$(bags claim 'black rucksack')" C2
bags reject B1 C2 > /dev/null
test desk/found/B1 -ef desk/rejected/B1+C2.*

# The same two files go all the way to delivery.
inodes=$(stat -c %i desk/found/B1 desk/claimed/C1)
for command in match dispatch handover; do bags $command B1 C1 > /dev/null; done
same "$(stat -c %i desk/delivered/B1+C1 desk/delivered/C1+B1)" "$inodes"
same "$(bags recover)" "3 cases in order, 0 problems"

# And back again, if that was a mistake.
same "$(bags reopen C1 2> /dev/null)" "C1 is waiting again"
same "$(stat -c %i desk/found/B1 desk/claimed/C1)" "$inodes"

# A file that's far too large to be a case is listed, and isn't read. This one takes up no space.
truncate -s 100G desk/found/B2
code=0
bags recover > report || code=$?
same "$code $(tail -n 1 report)" "4 3 cases in order, 1 problem"
rm desk/found/B2

# A named pipe in a case's place is listed, and isn't waited on.
mkfifo desk/found/B2
code=0
timeout 60 "$PROGRAM" recover > report || code=$?
same "$code $(tail -n 1 report)" "4 3 cases in order, 1 problem"
rm desk/found/B2

# The longest details that a command line can hold, with every character escaped, still read back.
quotes=$(head -c 131000 /dev/zero | tr '\0' '"')
same "$(bags found "a$quotes" --note "$quotes")" B2
same "$(bags recover)" "4 cases in order, 0 problems"

# Today is the day that `date` gives in the same zone. These two are never on the same day.
for zone in EAST-14 WEST+12; do
  earlier=$(TZ=$zone date +%F)
  TZ=$zone "$PROGRAM" amend C2 --date today > /dev/null
  grep -q -e "\"$earlier\"" -e "\"$(TZ=$zone date +%F)\"" desk/claimed/C2
done
