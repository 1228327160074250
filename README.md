# bags

A lost-luggage tracker for an airline's baggage desk, on Linux. Each found bag and each claim is a
file, and the folder that it's in is its stage. There's no database and no journal. Cases move by
hard links in a fixed order, so after a kill or a power cut the leftover links say what to do.

Build it with `stet release -o out/bags`, and put out/ on your PATH.

    $ bags init
    $ bags found 'Black trolley, red strap' --tag '12?456' --route OSL --note 'shelf 4'
    B1
    $ bags found 'black suitcase' --route LIS-AMS-OSL
    B2
    $ bags claim 'black suitcase with a red strap' --tag KL123456 --route LIS-AMS-OSL --note 'Ana Sousa'
    C1
    $ bags suggest
    for  try  score  tag  route  words  description
    C1   B1      71   35      6     30  Black trolley, red strap
    C1   B2      40    0     20     20  black suitcase
    $ bags reject B2 C1
    B2 and C1 won't be suggested again unless their details change
    $ bags match B1 C1
    B1 and C1 are matched
    $ bags dispatch B1 C1
    B1 and C1 are dispatched
    $ bags handover B1 C1
    B1 and C1 are delivered
    $ bags recover
    3 cases in order, 0 problems

`bags --help` also has `cancel`, `withdraw`, `amend`, `list` and `show`. The desk is ./desk, or the
folder after `--desk`. It needs one file system with hard links and `flock`. Clerks with separate
accounts need write access to each other's files, as from a shared group and `umask 002`.

A score is up to 50 for the tag, 20 for the route and 30 for the description. A tag may be any scrap,
with `?` for a character that can't be read. Tags that conflict cost 25.

The exit code is 1 if the desk refuses, 2 for a bad command line or no desk, 3 if the disk fails,
and 4 if `recover` lists something for a supervisor.

## The folders

| Folder | Names |
|-|-|
| found, claimed | `B7`, `C3`: cases that are waiting |
| matched, dispatched, delivered | `B7+C3` is the bag's file, and `C3+B7` is its claim's |
| cancelling | the same, on their way back to found and claimed. Nothing rests here |
| withdrawn | `B7`, `C3`: cases that were closed without a match |
| rejected | `B7+C3.<digest>.<digest>`: a link to the bag, named for both cases' details. It isn't a stage |

Every move of a pair takes four steps, and each is on the disk before the next begins.

| After this step | The bag is in | The claim is in | Recovery |
|-|-|-|-|
| 1. link the bag | old and new | old | undoes it |
| 2. link the claim | old and new | old and new | finishes it |
| 3. unlink the bag | new | old and new | finishes it |
| 4. unlink the claim | new | new | |

A cancellation moves the pair into cancelling, links its rejection, and moves it on. Once both cases
are in cancelling, it's always finished. A withdrawal is one link and one unlink, and is finished.

Every command locks the desk and recovers first. Any other pattern is impossible, and so are copies
in place of links. `bags recover` lists those, along with damaged and stray files. Their cases are
held while the rest of the desk carries on. A supervisor takes the lock with `flock desk sh`, uses
`mv` and `rm` to leave each case one name, exits that shell and runs `bags recover` again.

## What's proved

These are about patterns of links, in memory. That the disk follows them is only tested.

- No step of a move or a recovery removes a case's last link.
- A match, handover or cancellation is undone after its first link, and finished after its second.
- Recovery takes any pattern that it doesn't call impossible to one where each case is in exactly
  one stage, and a pair is in the same one.
- No pair moves while a link pairs its bag or its claim with another case, so its new links never
  give a bag two claims, or a claim two bags. Recovery only links cases back to waiting.
- A ranking leaves out every pairing that's among the rejections it was given. Saving and finding
  the rejections, and telling whether details have changed, are only tested.

## What's only tested

- Each command that changes a case, under a kill, a power cut and a failing disk at each file
  operation on a simulated machine, and under a real SIGKILL at each link, unlink, rename and sync.
- Clerks who work at the same time, and random days at the desk against a model.
- Which patterns are impossible (all 4,096 are tried), grouping links into pairs, and the scores.
- Size. With 15,000 bags and 15,000 claims waiting and 200,000 pairs delivered, a move took 0.4 s.
  Ranking every claim took 29 s, most of it with the desk unlocked. test/size.py runs a smaller desk.
