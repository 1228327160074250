# Notes

## Open questions about the spec
- **Is a "cancellation" of a match or of a claim?** Both exist. `cancel` takes a pair apart, and
  `withdraw` closes a waiting claim or bag.
- **Does a cancelled match count as rejected?** Yes. Otherwise the wrong bag would at once be the
  claim's best suggestion again.
- **Which details have to change to bring a rejected pairing back?** The tag, the route or the words
  of the description, on either side. A note, capitals, spacing and punctuation don't count. Details
  that are changed back are rejected again.
- **May a clerk match a rejected pair by hand?** Yes, with `--anyway`, since a rejection can be a
  mistake and the spec only rules out suggesting it.
- **"Exactly one stage after recovery" can't hold for an impossible pattern without a guess.** Those
  cases are listed and left as they are, and no command changes them until a supervisor has.

## Rules that must always hold
1. No case ever vanishes. It's in at least one folder at every moment, even if the power fails.
2. After recovery, each case is in exactly one stage, and a pair's two cases are in the same one.
3. A bag is never paired with two claims, nor a claim with two bags.
4. A pairing that I rejected isn't suggested again unless its details change.
5. A step that I was told is done stays done. One that was cut short is finished or undone, whole.
6. Links that no interrupted step could have left are shown to a supervisor, and never guessed at.
