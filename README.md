# bags

A lost-luggage tracker for an airline's baggage desk, on Linux. Each found bag and each claim is a
file, and the folder that it's in is its stage. There's no database and no journal. Cases move by
hard links in a fixed order, so after a kill or a power cut the leftover links say what to do.

Build it with `stet release -o out/bags`, and put out/ on your PATH.

    $ bags init
    $ bags found 'Black trolley, red strap' --tag '12?456' --route OSL --date today --note 'shelf 4'
    B1
    $ bags found 'black suitcase' --route LIS-AMS-OSL --date 2026-09-01
    B2
    $ bags claim 'black suitcase with a red strap' --tag KL123456 --route LIS-AMS-OSL --note 'Ana Sousa'
    C1
    $ bags suggest
    for  try  score  tag  route  words  date  description
    C1   B1      71   35      6     30     0  Black trolley, red strap
    C1   B2      40    0     20     20     0  black suitcase
    $ bags reject B2 C1
    B2 and C1 won't be suggested again unless their details change
    $ bags match B1 C1
    B1 and C1 are matched
    $ bags dispatch B1 C1
    B1 and C1 are dispatched
    $ bags handover B1 C1
    B1 and C1 are delivered
    $ bags due --on 2027-01-05
    case  days  action   note
    B2     126  dispose
    $ bags sweep
    B2 is withdrawn
    $ bags recover
    3 cases in order, 0 problems

`bags --help` also has `cancel`, `withdraw`, `reopen`, `amend`, `list` and `show`. The desk is ./desk,
or the folder after `--desk`. It needs one file system with hard links and `flock`. Clerks with
separate accounts need write access to each other's files, as from a shared group and `umask 002`.

A score is up to 50 for the tag, 20 for the route and 30 for the description. A tag may be any scrap,
with `?` for a character that can't be read. Tags that conflict cost 25.

A whole tag is ten digits, as in `0074123456`, or an airline's code and the last six, as in
`KL123456`, or both, as it's printed: `0074 KL 123456`. A printed tag of any airline is tried with
and without its code, and the better score counts. The desk knows these airlines' numbers:

    AA 001   AC 014   AF 057   AY 105   B6 279   BA 125   DL 006   DY 328   EK 176   IB 075
    KL 074   LH 220   LX 724   OS 257   QR 157   SK 117   SQ 618   TK 235   TP 047   UA 016

So against a tag that has no letters, `KL123456` is scored as `?074123456`. Any other airline's code
stands for four unknown digits: `XQ123456` earns 45 against any ten digits that end in 123456, and
no scrap of up to four digits conflicts with it. A scrap with a code, such as `KL12`, isn't looked up.

Printed tags have two limits. Another airline's, such as `0117 SK 123456`, earns 45 against
`KL123456`, though `0117123456` conflicts with it. And only a whole one is tried without its code, so
the torn `74 KL 1234` conflicts with `0074123456`, though `741234` earns 45.

Descriptions are taken to be English, with words set apart, so text without spaces is one word. A
plural in s agrees with a singular of three letters or more, and one in es agrees with its singular
after ch, sh, ss or x. Other plurals, such as `knives` or `buses`, aren't known.

A `--tag` or a `--route` takes up to 60 characters, as typed. A case that was saved with a longer one
keeps it until it's amended, and `list` pads every row to it until then. Descriptions and notes
have no such limit.

The exit code is 1 if the desk refuses, 2 for a bad command line, an unknown time zone or no desk,
3 if the disk fails, and 4 if `recover` lists something for a supervisor.

## Dates

`found`, `claim` and `amend` take `--date`: the day that a bag was found, or that the passenger
landed. It's `YYYY-MM-DD` or `today`, the machine's local date, and can't be after today. An empty one
clears it. A date never brings a rejected pairing back. An older version of this program takes a file
with a date for a damaged one, so update every clerk's copy together.

A bag that was found two or more days before the landing loses 30 points. From the day before to two
days after it loses none, and each further day costs 2, up to 10. Dates don't count if either case
has none, or if the tag earns 35 or more.

`bags due` lists what needs doing today, or on any day that `--on` gives, oldest first. A case is open
while it's waiting, matched or dispatched. A last line counts the open cases that have no date.

| Action | For |
|-|-|
| `compensate` | an open claim of 21 days or more |
| `trace`, `deliver` | a younger claim of 5 days or more that's waiting, or that's paired |
| `check C3` | a waiting bag of 90 days or more that may belong to an open claim. C3 is the best one |
| `dispose` | any other waiting bag of 90 days or more |

A bag may belong to a claim that scores 35 or more with it, unless that pairing is rejected. That
includes a claim that's paired with another bag.

`bags sweep` withdraws the bags that `due` marks `dispose`. Its `--on` can't be after today, and it
withdraws nothing if it meets a problem for a supervisor. If it's cut short, run it again. Other clerks
wait while it runs.

**Read `bags due` before you sweep.** A sweep has two limits, and each can take a bag that has an owner:

- A date counts in the 35 that keeps a bag. So a tagless bag that's typed with last year's number is at
  once a year old and 30 points further from its owner's claim.
- A description alone never keeps a bag, even word for word, since it earns at most 30. Otherwise each
  new claim for a black suitcase would keep the old ones on the shelf.

To get a wrongly swept bag back, find it in `bags list withdrawn` and reopen it. Its age still counts
from its own date, so before the next sweep, amend that date or match the bag.

    $ bags reopen B2
    B2 is waiting again
    $ bags amend B2 --date 2027-01-02
    B2 is amended

## Reopening a case

`bags reopen ID` puts a withdrawn or delivered case back to waiting, with the same id and details. It's
safe to repeat. A matched or dispatched case is refused, since `cancel` is for those.

A delivered case takes its partner back to waiting with it, and standard error says so. That doesn't
reject their pairing, so if the wrong bag was handed over, run `bags reject` too.

## The folders

| Folder | Names |
|-|-|
| found, claimed | `B7`, `C3`: cases that are waiting |
| matched, dispatched, delivered | `B7+C3` is the bag's file, and `C3+B7` is its claim's |
| cancelling | the same, on their way back to found and claimed. Nothing rests here |
| withdrawn | `B7`, `C3`: cases that were closed without a match |
| rejected | `B7+C3.<digest>.<digest>`: a link to the bag, named for both cases' details. It isn't a stage |

Every move of a pair takes four steps, and each is on the disk before the next begins.

| After this step | The bag is in | The claim is in | Recovery |
|-|-|-|-|
| 1. link the bag | old and new | old | undoes it |
| 2. link the claim | old and new | old and new | finishes it |
| 3. unlink the bag | new | old and new | finishes it |
| 4. unlink the claim | new | new | |

A cancellation moves the pair into cancelling, links its rejection, and moves it on. Once both cases
are in cancelling, it's always finished. A withdrawal is one link and one unlink, and is finished.

Reopening a delivered pair takes the four steps, straight to found and claimed. An older version of
this program holds the pair for a supervisor if that's cut short. Reopening a withdrawn case is one
link and one unlink. Between them it looks like a withdrawal, so recovery leaves it withdrawn.

Every command locks the desk and recovers first. Any other pattern is impossible, and so are copies
in place of links. `bags recover` lists those, along with damaged and stray files. Their cases are
held while the rest of the desk carries on. A supervisor takes the lock with `flock desk sh`, uses
`mv` and `rm` to leave each case one name, exits that shell and runs `bags recover` again.
A cancelled pair that's put back to wait by hand also needs `bags reject`.

## What's proved

The proofs are about patterns of links in memory, and about which file calls a run makes, in what
order. None of them models a kill, a power cut or a second clerk.

| Proved | Where the proof stops, and only tests go on |
|-|-|
| No step of a move or a recovery removes the last link in a case's pattern. A step links or unlinks only the name that it planned to, and syncs it | That the pattern is what's on the disk, and how names are spelled |
| A match, handover, cancellation or pair's reopening is undone after its first link, and finished after its second. A withdrawn case's reopening is undone if it stops after its link | That a command makes those links |
| Recovery takes any pattern that it doesn't call impossible to one where each case is in exactly one stage, and a pair is in the same one. A group's pattern is exactly its links, and a group that's at rest has them all in one stage | Listing the links, sorting them into groups and repairing each group. Which patterns are impossible |
| No command moves a pair while a link pairs its bag or its claim with another case, so its new links never give a bag two claims, or a claim two bags. Recovery only links cases back to waiting | That the desk's list of links is complete |
| Before the first of a cancelled pair is linked back to waiting, their rejection is linked and synced, unless the desk already has it. It's for the details just read from their files. Recovery takes the later steps only if the two are rejected with the details that it has just read | That a rejection which the desk has in memory is on the disk |
| When `reject` succeeds, it has rejected the two cases that it was given, and its only link is that rejection | That both cases are waiting |
| `reopen` saves no file and rejects no pairing. Its only move is of that case, with any partner, from withdrawn or delivered to waiting. When it succeeds, the desk's list of links has the case as waiting and not held, and its file has been read | That `show` then prints the same details, that `match` accepts it, and that a matched or dispatched case exits with 1 |
| Filing and amending save nothing but the details that they're given, under that case's name | That they do save, how details are written, and which ones `amend` keeps |
| No tag or route of over 60 characters is saved, unless it was read from that same case's file | That a longer one exits with 2, that 60 are accepted, and that a case which has a longer one still works |
| Every rejection in the folder when the desk is opened reaches the ranking, along with the details that were read from each case's file. It leaves those pairings out, from either side. A note or a date isn't part of a pairing, and amending only those saves the other details as they were read | That a rejection's name reads back, which edits change a digest, and printing the ranking |
| After recovery, a sweep only withdraws, and only while it has met no problem. Each case that it withdraws is a waiting bag whose file dates it 90 days or more before today. Every open claim in the desk's list of links has been read, and scores under 35 with that bag or is rejected with it | That the list of links is complete, that a rejection in memory came from the disk, the scores themselves, and that no claim is filed meanwhile. That it withdraws every such bag, and all that `due` prints |
| If a tag earns 35 or more, the score is the same whatever dates the two cases have, or none | The points that dates cost otherwise |
| No date after today is saved, unless it was read from that same case's file | Working out today from the clock and the time zone, and that a later day exits with 2 |
| Recovery changes a group only after every two names of each case have been found to be one file | The comparison of two files |
| No move or recovery begins until each case's file has been read, and holds that case. No command moves or amends a held case | Which cases are held |
| A new case never takes an id that a listed link, rejection or stray name mentions, even as a lost partner | Which number it takes, and finding the ids in a stray name |
| Opening a desk lists no folder until it has locked the desk, and synced both that folder and the desk's own | That the lock is kept until the command ends, and that it's still the desk's folder that's locked |

Those mostly say what never happens. That a fair command is accepted is only tested.

The compiler also checks that the only writes are making the folders, filing, amending, a step, a
rejection's link, and removing a name that looks like a killed save's draft.

## What's checked at run time

- A case's details are checked whenever they're typed or read.
- A run panics if its own code asks to give a pair a single case's move, to pair a case with nothing
  or with its own side, or to carry on from an impossible pattern. That it never does isn't proved.

## What's only tested

- Each command that changes a case, under a kill, a power cut and a failing disk at each file
  operation on a simulated machine. A sweep of two bags is then run again, and has to finish. A
  case that `reopen` said was waiting has to be matched after a power cut.
- Each kind of move, under a real SIGKILL at each link, unlink, rename and sync, and then the same
  for the recovery of each pattern that's left. test/kill.sh skips itself if strace is missing.
- A power cut after an `init` that was cut short.
- Clerks who work at the same time, a supervisor who swaps the desk under its lock, and random days
  at the desk against a model.
- A claim that's filed at each file operation of a sweep, and `due` and `sweep` against a model.
- All 4,096 patterns in memory. On the simulated disk, each pattern that a kill can leave is tried
  with a copy in place of a link and with a damaged file, and a pair's with one link more or less.
- The scores, with true and wrong scraps against each known airline's tags, all three ways to write a
  tag, and the plurals of short words. The order of suggestions.
- A desk that an older version wrote still opens, and keeps its rejections.
- Size. With 15,000 bags and 15,000 claims waiting and 200,000 pairs delivered, a move took 0.4 s.
  Ranking every claim took 37 s, and so did `due` with every bag over 90 days old, most of it with
  the desk unlocked. With 15,000 more bags to withdraw, a sweep took 75 s, all of it locked.
  test/size.py runs a smaller desk, where that sweep takes 2 s.
