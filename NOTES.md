# Notes

There are no open questions about the spec.

## Rules that must always hold
1. No case ever vanishes. It's in at least one folder at every moment, even if the power fails.
2. After recovery, each case is in exactly one stage, and a pair's two cases are in the same one.
3. A bag is never paired with two claims, nor a claim with two bags.
4. A step that I was told is done stays done. One that was cut short is finished or undone, whole.
5. Links that no interrupted step could have left are shown to a supervisor, and never guessed at.
   Those cases are the exception to rule 2, and no command changes them until a supervisor has.
6. A pairing that I rejected isn't suggested again unless its details change. Giving either case a
   date isn't such a change, and nor is updating the program.
7. A desk that opened before the program was updated still opens, with no new problem for a
   supervisor.
8. A case that I reopen has the same id and details as when it was last shown. Once I'm told that
   it's waiting again, it can be matched like any other.
9. A sweep never closes a claim, or a bag that's undated, under 90 days old, paired, or that may belong
   to an open claim. That includes a claim that another clerk files before the bag is withdrawn.
10. No date, however wrong, lowers the score of a bag whose tag earns 35 or more.
11. A true scrap never counts against its tag. That goes for a scrap of the ten digits against any of
    the three ways to write the tag, and for a scrap of a printed tag against that printed tag, or
    against its short form if the scrap shows the whole code. The exception is a digit that's torn
    from a code, against a printed tag whose code is unreadable: `6123` conflicts with
    `0279 ?? 123456` even if the code was B6, though it earns 25 against `0279 B6 123456`.
12. Two whole, readable tags of one airline always conflict if their last six digits differ in two or
    more places, whichever of the three ways each is written.

## Other rules

### Filing and ids
- An id has one spelling: a capital B or C, and a number with no leading zero.
- A new case takes the number after the highest that any name in the desk's folders mentions, and
  `--id` can't take an id that's mentioned either. A stray name only reserves an id that's set apart
  in it, as in `B2.bak` but not `B2old`.
- Filing twice makes two cases, unless `--id` is given. Every other command is safe to repeat.
- `--id` takes a filing for a repeat only if all its details are the same, including the date. So one
  with `--date today` is refused if it's repeated on the next day.
- A case can be amended in any stage.
- `list` has a column for the date, the tag and the route, even if it's empty.

### Moves
- A bag and a claim can be named in either order. `reject` is for two that are waiting, and `cancel`
  for two that are matched or dispatched.
- Only `reopen` moves a delivered or withdrawn case. A matched or dispatched one has to be cancelled
  before it's withdrawn.
- `reopen` refuses a case that's held or damaged, even one that's waiting already, since it couldn't be
  matched. It also refuses a delivered case whose partner is.

### Rejections
- A rejected pairing comes back when the tag, the route or the words of the description change, on
  either side. A note, capitals, spacing, punctuation and symbols don't count. Joining or splitting a
  word does, as from `hard-shell` to `hardshell` or from `child's` to `childs`. Details that are
  changed back are rejected again.
- A word in place of a tag still counts as a detail, so clearing it brings a rejected pairing back.
- A rejection outlasts `match --anyway`, so it still stands if that pair is delivered and reopened.
- A rejection that an older version saved may end when a symbol such as `™` or `´` is retyped. Running
  `reject` again makes it last. So that those rejections hold, a pairing also stays rejected if
  `SamsoniteTM` is retyped as `Samsonite™`.

### Scores
- `suggest` only shows partners that score above 0. A tie goes to the lower number.
- One misread character halves a tag's points, if five others agree. Fewer than three that agree
  earn nothing. A scrap conflicts with a whole tag if it fits nowhere in it, and never with another
  scrap.
- An airline's code is two characters with at least one letter, as in `KL`, `B6` or `4U`. A digit
  that's torn from a code is taken for one of the tag's ten. Twelve digits aren't a printed tag.
- A torn printed tag, such as `74 KL 1234`, only fits a whole one where their codes meet. One letter
  among digits is taken for a misread digit, unless it makes that tag's code or a known airline's.
- Two places that aren't both digits may be an unreadable code's, so `0279 ?6 1234` fits
  `0279 ?? 123456`.
- Descriptions are compared with a few English synonyms. A final e after ch, sh, ss or x is ignored,
  since `axes` agrees with both `ax` and `axe`. So `luxe` agrees with `lux` too.
- A symbol is what Unicode calls one, or a whole emoji, including `1️⃣`. A typed description needs a
  word besides, but one that was saved as only `™` still opens, and earns nothing for its words.

### Dates and sweeps
- A date is only compared with today when it's typed. One that's saved still reads if the clock is put
  back, and a case isn't due on a day before its own date.
- An empty `--on` exits with 2. An unknown time zone only stops a command that needs today's date.
- `--on` only changes the day that ages are counted to. Every claim that's open now can keep a bag,
  even an undated one, or one that's dated after that day.
- `undated` counts paired bags too, and also follows `nothing is due`.
- `due` and `sweep` read every open case, and no closed one. So a damaged file in delivered or
  withdrawn doesn't stop a sweep. Any other problem does, even if there's nothing to sweep.
- A sweep that the disk stops still prints the bags that it finished. One that's killed prints none,
  and the next run doesn't name them, but `list withdrawn` does.

### Recovery and supervisors
- `list`, `suggest` and `due` leave out held cases, and warn on standard error that there are
  problems. So `due` may mark a bag `dispose` whose claim is held, but `sweep` then refuses.
- A damaged file is noticed when a command reads it. `recover` reads them all. Its case isn't moved,
  amended or rejected. A file of over 64 MiB counts as damaged.
- A cancelled pair that's part way back to waiting is held unless it's rejected with the details that
  it has now.
- The draft that a killed save leaves is removed without a word. A folder with such a name is listed.
- A supervisor who has the lock may move the desk aside and put another in its place. Commands that
  were waiting use the new one.
- If one of the desk's folders is missing, nothing runs until `init` makes it again.
- A repair that the disk refuses stops the whole desk. If the disk fills up in the middle of a
  cancellation, even `list` exits with 3 until there's room to finish it.
- A case that a person removes goes unnoticed, unless another name mentions it. So does a removed
  rejection, or a case that's moved to the top of the desk, where other names are ignored. The pairing
  is then suggested again, or the id may be used again.
