# Reviews

## 2027-01-09, after `reopen` was added

Two small bugs, both in how a description's words are read. No case was lost, paired twice or left
half moved, and nothing panicked.

Tried on the built program:
- 6,000 random moves, rejections and amendments against a model written for this review. A real
  SIGKILL, a disk error or a full disk cut 456 of them short, and faults were aimed at their
  recoveries too. The stages and suggestions always agreed.
- Clerks who reopen, match and sweep at once, and a wait of two minutes for the lock.
- Pipes, folders, symbolic links, empty files and odd names in a case's place. A desk reached through
  a link, a stage's folder that's a link, and a full standard output.
- Years 0000 and 9999, 15 settings of `TZ`, the largest id, about 35 pairs of tags, and odd text.
- A desk with 200,000 pairs delivered and 15,000 bags waiting.

### Bugs

1. **Retyping an apostrophe can bring a rejected pairing back.** `´` is the accent key, which is often
   typed for an apostrophe on European keyboards.

       bags found 'child´s car seat'
       bags claim 'car seat'
       bags reject B1 C1
       bags amend B1 --description "child's car seat"
       bags suggest

   It should print `no suggestions`. NOTES.md says that punctuation doesn't count as a change, and
   going from `'` to `’` or to a backtick doesn't. It suggested B1 for C1 again, with 24 points.
   Amending `Samsonite™ case` to `Samsonite case` also brought a rejected pairing back.

2. **Some symbols hide a word, or count as one.** Descriptions are to be compared by their words.
   - `Samsonite™` against `Samsonite` should earn 30, as `Samsonite®` does. It earned 0.
   - `red ❤️` against `blue ☀️` should earn 0, since they share no word and no symbol. It earned 15, and
     was suggested. Each emoji ends in U+FE0F, as emoji keyboards type it. With a bare `❤` it earned 0.

### For the owner to decide

README.md or NOTES.md names each of these. The first four can sweep a bag whose owner has a claim open.

1. **An unreadable B in `B6`.** A bag tagged `?6123456` earns 22 against the claim's `B6123456`, as if
   a digit were misread, while `??123456` earns 45. So reading more of the tag costs points. As
   `black suitcase` against `dark trolley with a red strap`, both dated 2026-09-01, it scored 32 and was
   swept. `?61234??` even conflicts with `B6123456`.
2. **A printed tag that has lost its first digit.** `074 KL 123456` conflicts with `0074123456`. With
   the same route, description and date, the bag scored 25 and was swept.
3. **Reopening a delivered pair doesn't keep its bag.** Two cases that say only `black suitcase`, dated
   2026-09-01, were matched and handed over. After `reopen C1`, the next sweep withdrew B1, which a
   clerk had matched with that very claim.
4. **A mistyped year.** A tagless bag that was typed with last year's number was swept, though its route
   and description were the claim's. The ticket settles this, and `reopen` and `amend` got it back.
5. **`reopen C1` after the wrong bag was handed over** lists that bag as found, though it has left the
   desk, and suggests it for C1 again. These are the open questions in NOTES.md.
6. **`due` marks a bag `dispose` when its owner's claim is damaged,** even with the same whole tag. It
   warns only on standard error, and exits with 0. `sweep` refuses, but a clerk may work from the list.
7. **A long sweep holds up every clerk.** Sweeping 15,000 bags took 3 s on a new desk, and 48 s with
   200,000 pairs delivered. A clerk who had waited 12 s for the lock was told to "end the run that has
   it". A sweep that was killed after two bags named neither, and nor did the next one.
8. **A killed `reopen` of a withdrawn case** leaves it withdrawn, and `recover` says "finished the
   withdrawal of B1". Running `reopen` again works.
9. **Files that a person moves away go unnoticed.** With C1 moved to the top of the desk and its
   rejection removed, `recover` found no problem, and the next passenger's claim was given the id C1.

## 2027-01-09, a second look at the same code

Three more bugs: two in scoring a printed tag, and a small one in numbering. No case was lost, paired
twice or left half moved, and nothing panicked. The first review's bugs are still open.

Tried on the built program, where the first review didn't look:
- About 65 pairs of tags, and desks of 1,000 bags and 1,000 claims in each way to write a tag.
- 4,903 single faults in ten commands, at each open, listing, read, close, lock, link and sync, with
  SIGINT, SIGTERM and SIGHUP too. Each case ended moved whole or not at all.
- 14 ways to replace the desk while a clerk waits for the lock, many through symbolic links.
- Every Unicode character in a description and a note, files edited by hand, editors' leftovers,
  repeated options, closed standard streams, and `list` piped into `amend`.
- The modes and group of saved files. Clerks with separate accounts couldn't be tried here.

### Bugs

1. **Two different printed tags can earn the full 50.**

       bags found 'black suitcase' --tag '0074 KL 991234'
       bags found 'black suitcase' --tag '0074 KL 123456'
       bags claim 'black suitcase' --tag '0074 KL 123456'
       bags suggest

   B1's tag should cost 25, since all six digits of its serial differ from the claim's. It does when
   the two are typed as `0074991234` and `0074123456`. Instead both bags earned 50 and scored 80, and
   the wrong one came first. `suggest` doesn't show tags, so the two rows look the same.

   It's enough for one side to be printed. `0074991234` earned 50 against `0074 KL 123456`, and the
   wrong scrap `007499` earned 25. Neither is one of the two limits that README.md gives.

   With 1,000 bags and 1,000 claims, each with a different random `0074 KL` tag, 196 pairs earned 50 and
   7,307 earned 22. `due` marked 179 of the bags `check`. With the same tags as ten digits, no pair
   earned over 25, and none was marked.

2. **A printed tag that's torn at the end conflicts with its own short form, and the bag is swept.**

       bags found 'black suitcase' --tag '0074 KL 12345' --route LIS-AMS --date 2026-09-01
       bags claim 'black suitcase' --tag KL123456 --route LIS-AMS --date 2026-09-01
       bags sweep

   B1 should be kept. Both tags read `KL 12345`, which alone earns 45, and the `0074` is KL's own. The
   tag cost 25, so the bag scored 25 and was withdrawn. `0074 KL 1234` and `0074 XQ 1234` conflict with
   their short forms too. The owner has settled that a torn tag isn't tried without its code, but here
   both tags have the code.

3. **A renamed case's id can be given to another.** File B1 and B2, run
   `mv desk/found/B2 desk/found/B2old`, and file a third bag. It should be B3, as it is with `B2-old`,
   since NOTES.md says that a stray name's id is skipped. It was B2, with only the usual warning of a
   problem, so the supervisor can't give the old file its name back. `B2–old`, with an en dash, does
   the same.

### For the owner to decide

Each of these swept an old bag whose owner had a claim open. README.md or NOTES.md gives the rule behind
the first three. In the last three, the route, description and date were the claim's too.

1. **Any `cancel` leaves the bag free to go.** A pair with the same whole tag was dispatched and then
   cancelled, as when the courier brings the bag back. That rejects it, so `due` said `dispose`.
2. **A rejection outlives `match --anyway`.** A pair with the same whole tag was rejected by mistake,
   matched anyway and handed over. After `reopen C1`, it wasn't suggested, and the sweep took B1.
3. **Each `?` is exactly one character.** A clerk who can't tell how much is torn off may type
   `???3456???`, which conflicts with `0074123456`, though the digits are its last four.
4. **A word is taken for a tag.** `--tag unknown` conflicts with `KL123456`. It also earns 45 against
   another case's `unknown`, whatever the two bags are.
5. **A second `--tag` replaces the first without a word,** as a second `--note` does. A passenger who
   lost two bags was filed with `--tag KL123456 --tag KL654321`, and the first bag conflicted.
