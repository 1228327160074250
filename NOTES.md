# Notes

## Open questions about the spec
- **Is a "cancellation" of a match or of a claim?** Both exist. `cancel` takes a pair apart, and
  `withdraw` closes a waiting claim or bag.
- **Does a cancelled match count as rejected?** Yes. Otherwise the wrong bag would at once be the
  claim's best suggestion again.
- **Which details have to change to bring a rejected pairing back?** The tag, the route or the words
  of the description, on either side. A note, capitals, spacing and punctuation don't count. Details
  that are changed back are rejected again. Joining or splitting a word does count, as from
  `hard-shell` to `hardshell` or from `child's` to `childs`. Ignoring that too would take a second
  kind of digest, with the saved ones still looked up.
- **May a clerk match a rejected pair by hand?** Yes, with `--anyway`, since a rejection can be a
  mistake and the spec only rules out suggesting it.
- **"Exactly one stage after recovery" can't hold for an impossible pattern without a guess.** Those
  cases are listed and left as they are, and no command changes them until a supervisor has.
- **Should a repair that the disk refuses stop the whole desk?** It does. If the disk fills up in the
  middle of a cancellation, even `list` exits with 3 until there's room to finish it. The alternative
  is to hold that pair and carry on.
- **Should a case that a person removes be noticed?** It isn't, unless another name mentions it, since
  the folders are the only state. Nor is a rejection, or a case that's moved to the top of the desk,
  where other names are ignored. The pairing is then suggested again, or the id may be used again.
  Noticing a move would mean listing every other name there, and a removal would need a second record.

## Rules that must always hold
1. No case ever vanishes. It's in at least one folder at every moment, even if the power fails.
2. After recovery, each case is in exactly one stage, and a pair's two cases are in the same one.
3. A bag is never paired with two claims, nor a claim with two bags.
4. A pairing that I rejected isn't suggested again unless its details change.
5. A step that I was told is done stays done. One that was cut short is finished or undone, whole.
6. Links that no interrupted step could have left are shown to a supervisor, and never guessed at.

## Other rules
- A new case takes the number after the highest that any name in the desk's folders mentions, even a
  stray one such as `B7.bak`, and `--id` can't take such an id either. Filing twice makes two cases,
  unless `--id` is given. Every other command is safe to repeat.
- An id has one spelling: a capital B or C, and a number with no leading zero.
- A case needs a description. Its tag, route and note are optional, and it can be amended in any stage.
- A bag and a claim can be named in either order. `reject` is for two that are waiting, and `cancel`
  for two that are matched or dispatched.
- `handover` doesn't need a `dispatch` first, since an owner may collect at the desk.
- Delivered and withdrawn cases never move again. A paired case has to be cancelled before it's
  withdrawn.
- `suggest` shows up to three partners for each case (`--top`), if they score above 0. A tie goes to
  the lower number.
- One misread character halves a tag's points, if five others agree. Fewer than three that agree
  earn nothing. A scrap conflicts with a whole tag if it fits nowhere in it, and never with another
  scrap.
- An airline's code is two characters with at least one letter, as in `KL`, `B6` or `4U`. A digit
  that's torn from a code, as in `6123` from `B6123456`, is taken for one of the tag's ten.
- A printed tag's code may be unreadable, as in `0074 ?? 123456`. Twelve digits aren't a printed tag.
- Descriptions are compared by their words, with a few English synonyms. A final e after ch, sh, ss
  or x is ignored, since `axes` agrees with both `ax` and `axe`. So `luxe` agrees with `lux` too.
- `list` and `suggest` leave out held cases, and warn on standard error that there are problems.
- A damaged file is noticed when a command reads it. `recover` reads them all. Its case isn't moved,
  amended or rejected. A file of over 64 MiB counts as damaged.
- A cancelled pair that's part way back to waiting is held unless it's rejected with the details that
  it has now.
- The draft that a killed save leaves is removed without a word. A folder with such a name is listed.
- A supervisor who has the lock may move the desk aside and put another in its place. Commands that
  were waiting use the new one.
- If one of the desk's folders is missing, nothing runs until `init` makes it again.
