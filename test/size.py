#!/usr/bin/env python3
# Runs each command on a large desk: 2,000 bags and 2,000 claims waiting, and 20,000 pairs delivered.
import json, os, random, subprocess, sys, time

WAITING, DELIVERED = map(int, sys.argv[1:]) if sys.argv[1:] else (2000, 20000)
COLOURS = "black grey red blue green brown silver pink".split()
KINDS = "suitcase backpack duffel pushchair skis guitar box".split()
MARKS = "ribbon strap sticker dent lock wheels stripes".split()
AIRPORTS = "AMS OSL LIS JFK LHR CDG FRA MAD DXB SIN".split()


def bags(*arguments):
    began = time.time()
    output = subprocess.check_output([os.environ["PROGRAM"], *arguments], text=True)
    print(f"{' '.join(arguments)}: {time.time() - began:.2f} s")
    return output.splitlines()


def write(path, id, **details):
    with open(f"desk/{path}", "w") as file:
        json.dump({"id": id, **details}, file)


bags("init")
random.seed(1)
for n, serial in enumerate(random.sample(range(10**6), WAITING + DELIVERED), 1):
    description = " ".join(map(random.choice, [COLOURS, KINDS, MARKS]))
    route = "-".join(random.sample(AIRPORTS, 3))
    tag = f"0074{serial:06}"
    bag, claim = f"B{n}", f"C{n}"
    paths = (f"found/{bag}", f"claimed/{claim}")
    if n > WAITING:
        paths = (f"delivered/{bag}+{claim}", f"delivered/{claim}+{bag}")
    write(paths[0], bag, tag=tag[5:], route=route[4:], description=description, date="2020-01-01")
    write(paths[1], claim, tag=tag, route=route, description=description, date="2020-01-01")

# The last five digits, the last leg and the description put each claim's own bag first.
best = [line.split()[:2] for line in bags("suggest", "--top", "1")[1:]]
assert best == [[f"C{n}", f"B{n}"] for n in range(1, WAITING + 1)]

total = 2 * (WAITING + DELIVERED)
assert len(bags("list")) == total
assert bags("found", "pram") == [f"B{WAITING + DELIVERED + 1}"]
for command in ["suggest C1", "show B1", "amend B1 --note shelf", "reject B1 C2", "withdraw C2",
                "match B3 C3", "cancel B3 C3", "match B1 C1", "dispatch B1 C1", "handover B1 C1"]:
    bags(*command.split())
assert bags("recover") == [f"{total + 1:,} cases in order, 0 problems"]

# Each bag is years old, and is kept for its own claim. But C2 was withdrawn, and C3 rejected.
bags("amend", "B2", "--date", "today")
due = [line.split() for line in bags("due")]
kept = [row[0] for row in due if row[2:3] == ["check"]]
assert kept == [f"B{n}" for n in range(4, WAITING + 1)] and due[-1] == ["undated:", "1"]

# As many again have no owner.
unclaimed = [f"B{n}" for n in range(total + 1, total + WAITING + 1)]
for bag in unclaimed:
    write(f"found/{bag}", bag, description="umbrella", date="2020-01-01")
assert bags("sweep") == [f"{bag} is withdrawn" for bag in ["B3", *unclaimed]]

# B3 was swept, and C1 delivered with B1.
for case in ["B3", "C1"]:
    assert bags("reopen", case) == [f"{case} is waiting again"]
assert bags("match", "B3", "C1") == ["B3 and C1 are matched"]
