# bags

`bags` tracks lost luggage at an airline's baggage desk. Clerks file the bags that turn up and the
claims that passengers make. The program suggests which bag belongs to which claim, follows each pair
until the bag is handed over, and says which claims are overdue and which bags may go.

It's a command for Linux, with no database and no journal. Each bag or claim is a *case*, which is one
file, and the folder that it's in is its stage. If a command is killed or the power fails, the next
command finishes or undoes what was left, so no case is lost.

## Getting started

Build the program, and put it on your PATH:

    stet release -o out/bags
    export PATH="$PWD/out:$PATH"

Then go to an empty folder. Here a clerk files two bags and a claim, rules one bag out, and gets the
other back to its owner.

    $ bags init
    $ bags found 'Black trolley, red strap' --tag '12?456' --route OSL --date today --note 'shelf 4'
    B1
    $ bags found 'black suitcase' --route LIS-AMS-OSL --date 2026-09-01
    B2
    $ bags claim 'black suitcase with a red strap' --tag KL123456 --route LIS-AMS-OSL --note 'Ana Sousa'
    C1
    $ bags suggest
    for  try  score  tag  route  words  date  description
    C1   B1      71   35      6     30     0  Black trolley, red strap
    C1   B2      40    0     20     20     0  black suitcase
    $ bags reject B2 C1
    B2 and C1 won't be suggested again unless their details change
    $ bags match B1 C1
    B1 and C1 are matched
    $ bags dispatch B1 C1
    B1 and C1 are dispatched
    $ bags handover B1 C1
    B1 and C1 are delivered

The desk is the folder ./desk, or the one after `--desk`. It needs one file system with hard links and
`flock`. Clerks with separate accounts need write access to each other's files, as from a shared group
and `umask 002`.

## The daily work

| Command | What it does |
|-|-|
| `found`, `claim` | Files a bag or a claim, and prints its id. |
| `amend` | Changes a case's details. |
| `list`, `show` | Prints all the cases, those in one stage, or one case in full. |
| `suggest` | Shows the three best partners for every waiting claim, or for one case. `--top` changes how many. |
| `reject` | Stops suggesting a pairing, until its details change. |
| `match` | Pairs a bag with a claim. If that pairing was rejected, it needs `--anyway`. |
| `dispatch` | Records that the courier has a matched bag. |
| `handover` | Records that the owner has it. An owner may collect at the desk, with no dispatch. |
| `cancel` | Takes a pair apart, and counts as rejecting it. |
| `withdraw` | Closes a bag or a claim that's still waiting. |
| `reopen` | Puts a withdrawn or delivered case back to waiting. |
| `due`, `sweep` | Lists what needs doing, or withdraws the old bags that nobody has claimed. |
| `recover` | Checks the whole desk, and lists what needs a supervisor. |

`bags --help` describes their options. A command that's given the same option twice is refused, unless
that option is `--help`. The exit code is 1 if the desk refuses, 2 for a bad command line, an unknown
time zone or no desk, 3 if the disk fails, and 4 if `recover` lists something for a supervisor.

### Filing a case

A case needs a description, and may have a tag, a route, a date and a note. **File one claim for each
bag,** even if a passenger lost several, since a claim has one tag and is paired with one bag.

Type as much of the tag as you have, with `?` for each character that can't be read. A `--tag` or a
`--route` takes up to 60 characters, as typed. Descriptions and notes have no such limit.

The date is the day that a bag was found, or that the passenger landed. It's `YYYY-MM-DD` or `today`,
which is the machine's local date, and it can't be after today. An empty `--date` clears it.

### Reading a score

A score is up to 50 for the tag, 20 for the route and 30 for the description. Tags that conflict cost
25. A tag that has only letters, such as `unknown`, scores as no tag does.

A bag that was found two or more days before the landing loses 30 points. From the day before to two
days after it loses none, and each further day costs 2, up to 10. Dates don't count if either case
has none, or if the tag earns 35 or more.

### Chasing claims and clearing the shelf

`bags due` lists what needs doing today, or on any day that `--on` gives, oldest first. It looks at the
*open* cases, which are those that are waiting, matched or dispatched. A last line counts the open
cases that have no date.

| Action | For |
|-|-|
| `compensate` | an open claim of 21 days or more |
| `trace`, `deliver` | a younger claim of 5 days or more that's waiting, or that's paired |
| `check C3` | a waiting bag of 90 days or more that may belong to an open claim. C3 is the best one |
| `dispose` | any other waiting bag of 90 days or more |

A bag may belong to a claim that scores 35 or more with it, unless that pairing is rejected. That
includes a claim that's paired with another bag.

`bags sweep` withdraws the bags that `due` marks `dispose`. On the desk above, that's B2:

    $ bags due --on 2027-01-05
    case  days  action   note
    B2     126  dispose
    $ bags sweep
    B2 is withdrawn

A sweep's `--on` can't be after today, and it withdraws nothing if it meets a problem for a supervisor.
It keeps the desk locked, so other clerks wait while it runs. If it's cut short, run it again.

**Read `bags due` before you sweep,** since a sweep can take a bag that has an owner:

- A date counts in the 35 that keeps a bag. So a tagless bag that's typed with last year's number is at
  once a year old and 30 points further from its owner's claim.
- A description alone never keeps a bag, even word for word, since it earns at most 30. Otherwise each
  new claim for a black suitcase would keep the old ones on the shelf.
- Having been matched doesn't keep a bag. A cancelled pairing is rejected, so that claim no longer
  keeps it, and a reopened pair's claim only does if the two may belong together, like any others.

### Reopening a case

`bags reopen ID` puts a withdrawn or delivered case back to waiting, with the same id and details. A
matched or dispatched case is refused, since `cancel` is for those.

To get a wrongly swept bag back, find it in `bags list withdrawn` and reopen it. Its age still counts
from its own date, so before the next sweep, amend that date or match the bag.

    $ bags reopen B2
    B2 is waiting again
    $ bags amend B2 --date 2027-01-02
    B2 is amended

A delivered case takes its partner back to waiting with it, and standard error says so. That doesn't
reject their pairing, so if the wrong bag was handed over, run `bags reject` too.

## The folders, and recovery

| Folder | Names |
|-|-|
| found, claimed | `B7` and `C3` are cases that are waiting. |
| matched, dispatched, delivered | `B7+C3` is the bag's file, and `C3+B7` is its claim's. |
| cancelling | A pair has the same names here, on its way back to found and claimed. Nothing rests here. |
| withdrawn | `B7` and `C3` are cases that were closed without a match. |
| rejected | `B7+C3.<digest>.<digest>` is a link to the bag, named for both cases' details. This isn't a stage. |

Cases move by hard links, in a fixed order, so the links that a kill or a power cut leaves say what to
do. Every move of a pair takes four steps, and each is on the disk before the next begins.

| After this step | The bag is in | The claim is in | Recovery |
|-|-|-|-|
| 1. link the bag | old and new | old | undoes it |
| 2. link the claim | old and new | old and new | finishes it |
| 3. unlink the bag | new | old and new | finishes it |
| 4. unlink the claim | new | new | |

A cancellation moves the pair into cancelling, links its rejection, and moves it on. Once both cases
are in cancelling, it's always finished. Reopening a delivered pair takes the four steps, straight to
found and claimed.

A withdrawal is one link and one unlink, and recovery finishes it. So is the reopening of a withdrawn
case, which looks the same between its two steps. If it's cut short there, recovery leaves the case
withdrawn, and says that it finished a withdrawal.

Every command locks the desk and recovers first. Any other pattern is impossible, and so are copies
in place of links. `bags recover` lists those, along with damaged and stray files. Their cases are
held while the rest of the desk carries on. On the desk above, all is well:

    $ bags recover
    3 cases in order, 0 problems

To put a problem right, a supervisor takes the lock with `flock desk sh`, uses `mv` and `rm` to leave
each case one name, exits that shell and runs `bags recover` again. A cancelled pair that's put back
to wait by hand also needs `bags reject`.

## The fine points

NOTES.md has the rules that must always hold, and the smaller ones that aren't given here.

### Tags

A whole tag can be written in three ways: as ten digits (`0074123456`), in its *short form* of an
airline's code and the last six digits (`KL123456`), or with both, as it's *printed*
(`0074 KL 123456`). Anything less is a *scrap*. The desk knows these airlines' numbers:

    AA 001   AC 014   AF 057   AY 105   B6 279   BA 125   DL 006   DY 328   EK 176   IB 075
    KL 074   LH 220   LX 724   OS 257   QR 157   SK 117   SQ 618   TK 235   TP 047   UA 016

So against a tag that has no letters, `KL123456` is scored as `?074123456`. Any other airline's code
stands for four unknown digits: `XQ123456` earns 45 against any ten digits that end in 123456, and
no scrap of up to four digits conflicts with it. A scrap with a code, such as `KL12`, isn't looked up.

A whole printed tag of any airline is tried with and without its code, and the better score counts. Its
code never stands in for digits, even if it's unreadable, so `0074 ?? 123456` conflicts with
`0074991234`. Against a short form with the same code, a torn printed tag is scored from its code on.
So `0074 KL 12345` earns 45 against `KL123456`, as `KL 12345` does.

The scores have these limits:

- **Leave the code out of a torn printed tag if digits come before it.** Only a whole one is tried
  without its code, so `74 KL 1234` conflicts with `0074123456`, though `741234` earns 45. And a torn
  one's code may stand in for digits, so `0074 KL 1234` earns 50 against the wrong tag `0074991234`.
- A scrap that begins with its code may fit anywhere, so `KL1234` earns 25 against `0074991234`.
- Each `?` is exactly one character, so `???3456???` conflicts with `0074123456`.
- A short form's code needs a letter that can be read, so `?6123456` earns only 22 against `B6123456`.
- Another airline's printed tag, such as `0117 SK 123456`, earns 45 against `KL123456`, though
  `0117123456` conflicts with it.

### Descriptions

Descriptions are compared by their words. They're taken to be English, with words set apart, so text
without spaces is one word. A plural in s agrees with a singular of three letters or more, and one in
es agrees with its singular after ch, sh, ss or x. Other plurals, such as `knives` or `buses`, aren't
known. A symbol, such as `™`, `´` or an emoji, only sets words apart.

### Older versions

This version opens a desk that an older one wrote. A case that was saved with a tag or a route of over
60 characters keeps it until it's amended, and `list` pads every row to it until then.

Update every clerk's copy together. An older version takes a file with a date for a damaged one, may
miss a new rejection of a case that has a symbol in its description, and holds a delivered pair for a
supervisor if its reopening was cut short.

## What's proved

`stet prove --thorough` proves the rules below for every input. The proofs cover the links that a run
holds in memory, and the order of its file calls. So some parts of every rule are only tested:

- The proofs don't say what a kill, a power cut or a second clerk really does.
- They don't say that the run's list of cases and rejections matches the folders, or that names and
  details read back as they were written.
- They don't say that a command line reaches the right code, that a fair command is accepted, or that
  the output and the exit code are right.

**Moves and recovery**

- No step of a move or a recovery removes a case's last link. Each step changes only the name that it
  planned to, and syncs it to the disk.
- No move gives a bag two claims, or a claim two bags. Recovery never pairs anything.
- Recovery's plan undoes a pair's move that stopped after one link, and finishes one that got to two.
  For any links that it doesn't call impossible, the plan leaves each case in one stage, and a pair
  in the same one. It's only tested that commands make those links, that recovery finds the cases and
  follows its plan, and that it calls the right links impossible.
- No case is moved or recovered until its file has been read and has the right id. Recovery also
  checks first that a case's names are one file, and not copies. The comparison itself is only tested.
- No command moves or amends a case that's held for a supervisor. Which cases are held is only tested.
- A run locks the desk and syncs each folder before it lists that folder. That it keeps the lock to
  the end, and notices a desk that was swapped, is only tested.

**Rejections**

- When `reject` succeeds, those two cases are rejected. That both have to be waiting, and that it moves
  neither, is only tested.
- A cancelled pair is rejected, with the details that it has then, before either case is waiting
  again. That goes for a cancellation that recovery finishes too.
- `suggest` leaves out every pairing that was rejected with the details that it has now, whether it
  starts from the bag or from the claim. That a description with symbols still has the digest that an
  older version saved is only tested.
- Amending only a note or a date leaves the other details alone, so a rejection stands. Which other
  edits bring a pairing back is only tested.

**Filing and amending**

- Details are only saved under their own case's name. That they're the ones that were typed, that
  `amend` keeps the rest when a tag, route or description changes, and that they're saved at all, is
  only tested.
- A new case never takes an id that a case, a partner, a rejection or a stray name has. Which number it
  takes, and finding the ids in a stray name, are only tested.
- No tag or route of over 60 characters is saved, and no date after today, unless that case already had
  it. Working out today's date is only tested.

**Scores and sweeps**

- If a tag earns 35 or more, dates don't change the score, and comparing two tags never panics. All
  else about scores is only tested.
- A sweep only withdraws waiting bags that are dated 90 days or more before today, and none once it has
  met a problem for a supervisor.
- It reads every open claim first, and keeps a bag that scores 35 or more with one, unless that pairing
  is rejected. That it withdraws all the other old bags, and what `due` lists, are only tested.

**Reopening**

- `reopen` rewrites no details and rejects no pairing. It only moves that case and any partner, and only
  from withdrawn or delivered to waiting.
- When it succeeds, the case is waiting, isn't held, and has a file that can be read. That `show` then
  prints the same details, and that `match` accepts it, are only tested.
- If a withdrawn case's reopening stops between its two steps, recovery's plan leaves it withdrawn.

The compiler also checks that the program only writes in order to make the folders, save a case, take
a step of a move, link a rejection, or remove what looks like a killed save's draft.

## What's checked at run time

- A case's details are checked whenever they're typed or read.
- A run panics if its own code asks to give a pair a single case's move, to pair a case with nothing
  or with its own side, or to carry on from an impossible pattern. That it never does isn't proved.

## What's only tested

`stet test --thorough --scripts` runs all the tests.

- Each command that changes a case meets a kill, a power cut and a failing disk at each file operation,
  on a simulated machine. A sweep of two bags is then run again, and has to finish. A case that
  `reopen` said was waiting has to be matched after a power cut.
- Each kind of move meets a real SIGKILL at each link, unlink, rename and sync, and so does the
  recovery of each pattern that's left. test/kill.sh skips itself if strace is missing.
- Work that's done after an `init` was cut short has to survive a power cut.
- Clerks work at the same time, a supervisor swaps the desk under its lock, and a claim is filed at
  each file operation of a sweep.
- Random days at the desk are compared with a model, and so are `due` and `sweep`.
- All 4,096 patterns are tried in memory. On the simulated disk, each pattern that a kill can leave is
  tried with a copy in place of a link and with a damaged file, and a pair's with one link more or less.
- Scores are tried with true and wrong scraps of each known airline's tags, all three ways to write a
  tag, and the plurals of short words. The order of suggestions is checked too.
- The two rules on tags that NOTES.md says must always hold are tried on random tags.
- Every Unicode symbol is tried in a description, and each option is given twice.
- A desk that an older version wrote has to open, keep its rejections and finish a cancellation.

## How long it takes

These times are from a machine with four cores. The large desk had 15,000 bags and 15,000 claims
waiting, and 200,000 pairs delivered. The small one had 2,000 of each waiting, and 20,000 pairs.

| Job | Large desk | Small desk |
|-|-|-|
| Filing, showing or moving a case | 0.3 s | 0.03 s |
| `list` or `recover` | 3 s | 0.4 s |
| `suggest`, for every claim | 27 s | 0.7 s |
| `due`, with every bag over 90 days old | 26 s | 0.7 s |
| `sweep`, with as many bags again to withdraw | 72 s | 1.6 s |

`suggest` and `due` do most of their work with the desk unlocked, but other clerks wait for all of a
sweep. test/size.py times the small desk, or the large one if it's given `15000 200000`.
