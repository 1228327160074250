#!/bin/sh
# Runs many copies of the built program on one desk at the same time.
set -eu

bags() { "$PROGRAM" "$@"; }

bags init
bags found pram > /dev/null
for _ in $(seq 20); do bags claim pram >> ids & done
wait
[ "$(sort -u ids | wc -l)" = 20 ]

for id in $(cat ids); do bags match B1 "$id" >> won 2>> lost & done
wait
[ "$(wc -l < won)" = 1 ]
[ "$(grep -c 'B1 is matched with' lost)" = 19 ]
[ "$(bags recover)" = "21 cases in order, 0 problems" ]

# A supervisor who holds the desk with flock keeps the clerks out.
code=0
flock desk timeout 1 "$PROGRAM" list > /dev/null || code=$?
[ $code = 124 ]

# A clerk who waits while the supervisor swaps in a restored desk files the bag on that one.
flock desk sh -c 'touch locked && sleep 2 && mv desk aside && cp -a aside desk' &
until [ -e locked ]; do sleep 0.1; done
[ "$(bags found skis)" = B2 ]
wait $!
bags show B2 > /dev/null
