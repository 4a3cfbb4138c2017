# Notes

## Open questions
None.

## Rules that must always hold
1. Every reference in my copy points to a row in my copy, even when tables refer in circles.
2. No row is in my copy twice. A value in my copy differs from the source's only where I masked its
   column, or where I cut its reference, and the row that it referred to wasn't copied.
3. I get the rows that I asked for and the rows that they require, and no others. A list asks for
   the same rows as one start for each of its values would. A row that is there only as a required
   parent never brings in its other children. A cut reference requires nothing.
4. I get the same rows, with the same values cleared, whatever the batch size, and however often and
   in whatever way the extraction is stopped. Until it ends, nobody can mistake the unfinished copy
   for a finished one.
5. My copy never mixes two versions of its source, or two plans. An extraction resumes only with an
   unchanged source and the same plan, however long its lists are. The plan may differ only in its
   comments and spacing, in the order and repeats in a list, and by a line that has moved past one
   of another kind.
6. Every row of my copy has a true explanation, which leads back to one of my starting conditions.
7. My data is never lost or quietly wrong: an extraction doesn't change its source, a load happens
   completely or not at all, and a damaged file is reported.
8. A finished copy keeps nothing that a mask replaced, in its rows or its indexes, and no record of
   what a reference held, if that reference is both cleared and masked.
9. Large rows in a table that my plan never reaches don't slow my extraction.

README.md gives the limits of rules 5, 7 and 8 for files that an older release wrote.

## Other rules
These are the ones that neither SPEC.md nor README.md gives.

**Input files**
- A reference of several columns refers to nothing if any of them is null.
- A CSV header has to name every column of its table, in any order.
- Byte-order marks at the front of a schema or a plan don't count for positions in messages, for
  what `schema` prints or for resuming. In a quoted text, the mark is an ordinary character.
- A lone CR in a comment is refused even at the very end of a file, and is reported ahead of any
  other mistake. Only an LF begins a new line in a position.
- A mistake in a plan is refused with its position, which for a cut is that of its first column. A
  plan can't list a relationship or a cut twice, and a mask names just one column.

**Starts and children**
- No comparison accepts a null, not even `!=`. Texts are compared by their UTF-8 bytes.
- A list can't have a `null` or a value of the wrong kind. A value that no row has is no error.
- A list is printed in rising order, with each value once, and a long one ends with their count, as
  in `in (2, 4, 6, 7, 8, ... 7 values)`.
- `preview` calls reading by the key a scan of that many rows. An index isn't used if the start
  would look up an eighth of the table or more.
- A limit is on what its relationship brings in, so a parent can end up with more children, if other
  rows require them or the plan chooses them another way. `limit 0` brings in none.

**Cuts and masks**
- A cut reference that already refers to nothing is left alone, and isn't counted. A cleared one
  counts once, however many columns it has.
- A cut never clears a column that another reference has, even one that's cut too.
- With cuts, an extraction goes through its rows once more. Those batches count for `--stop-after`
  and `--checkpoint`, but not in the `batches of keys` line.
- The reasons that `explain` gives go by the source's values, so a row may match a start by a value
  that's cleared or masked in the copy.
- A mask replaces an empty text, but not a null that a cut has just made.
- If a mask is on a reference of one column, and the source lacks the row that it names, `preview`
  and `extract` refuse it at once. Any other mask that leads nowhere is refused at the end.
- A mask hides a cleared reference's key even if it's on a column that the cut doesn't clear.
  Another reference to the same row, with no mask, still shows that key.

**Copies**
- A row may have several reasons to be in a copy. It gets the first that was found, which can depend
  on `--batch`. A chosen row is never explained as a required one.
- What a copy says of its cleared references covers all of its extraction's runs, and needs no
  source. A later load restores no cleared value, even if it adds the row that was referred to.
- Running a finished extraction again prints the same lines and changes no rows.
- A finished copy can be extracted from, and its masks don't apply to that second copy.
- A copy that has saved progress from a store which this release built doesn't resume from an older
  release's build of the same rows.

**Stores**
- If a new store's folder isn't empty, the command is refused, and overwrites nothing there.
- One command at a time may write a store, and another is refused at once. Readers never wait, and
  see the store as it was at one commit.
- If a store's folder is moved, or a link to it is changed, a running command goes on in the folder
  that it opened. If that's removed, a command that's writing it fails. A store may be reached by a
  link, but its files can't be links.
- A command that's killed or fails while it commits may or may not have taken effect, and a power
  cut may still undo it. One that has reported success is durable.
