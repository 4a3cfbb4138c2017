# Notes

## Open questions
None.

## Rules that must always hold
1. Every reference in my copy points to a row in my copy, even when tables refer in circles.
2. No row is in my copy twice. A value in my copy differs from the source's only where I masked its
   column, or where I cut its reference, and the row that it referred to wasn't copied.
3. I get the rows that I asked for and the rows that they require, and no others. A row that is
   there only as a required parent never brings in its other children. A cut reference requires
   nothing.
4. I get the same rows, with the same values cleared, whatever the batch size, and however often and
   in whatever way the extraction is stopped. Until it ends, nobody can mistake the unfinished copy
   for a finished one.
5. Every row of my copy has a true explanation, which leads back to one of my starting conditions.
6. My data is never lost or quietly wrong: an extraction doesn't change its source, a load happens
   completely or not at all, and a damaged file is reported.
7. A list gives me the same rows as one start for each of its values would.
8. An extraction never resumes with a plan that asks for other rows, however long its lists are.
9. A finished copy keeps nothing that a mask replaced, in its rows or its indexes.
10. A copy never mixes rows from two versions of its source.
11. A finished copy keeps no record of what a reference held, if that reference is both cleared and
    masked.
12. Large rows in a table that my plan never reaches don't slow my extraction.

README.md gives the limits of rules 6, 10 and 11 for files that an older release wrote.

## Other rules
- Every reference that has a value is required, even in a column that may be null.
- A reference of several columns refers to nothing if any of them is null.
- No comparison accepts a null, not even `!=`. Texts are compared by their UTF-8 bytes.
- A schema or a plan that begins with a byte-order mark, or several, acts just as it does without.
  That covers positions in messages, what `schema` prints, and resuming. In a quoted text, the mark
  is an ordinary character. A CSV file may begin with one too.
- A lone CR in a comment is refused even at the very end of a file, and is reported ahead of any
  other mistake. Only an LF begins a new line in a position.
- A plan may list a relationship only once. `limit 0` brings in no children.
- A limit keeps the children with the lowest keys. It's on what that relationship brings in, so a
  parent can end up with more, if other rows require them or the plan chooses them another way.
- `in` accepts a value that equals any in its list, and never a null. A value that no row has is no
  error. An empty list, a `null` or a value of the wrong kind is refused with its position.
- `preview` and `explain` print a list's values in rising order, each once. Of more than five, they
  print the lowest five and the count of all, as in `in (2, 4, 6, 7, 8, ... 7 values)`.
- In a large table, a short list on the first column of a key or an index reads only the rows that
  it names, however far apart they lie. With no index to help, a start reads its table once.
  `preview` says truly how the rows will be read. As with `=`, it calls reading by the key a scan of
  that many rows, and an index isn't used if the list names an eighth of the table or more.
- A cut reference keeps its value if the row that it refers to ends up in the copy, for any reason
  and however late. Otherwise it's cleared. One that already refers to nothing is left alone, and
  isn't counted. A cleared reference counts once, however many columns it has.
- Clearing sets to null each of the reference's columns that may be null and belongs to no other
  reference of its table, even one that's cut too. A cut with no such column, one that's listed
  twice and one that isn't in the schema are refused, at the position of the cut's first column.
- Starts, `children` lines, required rows and cuts go by the source's values, and so do the reasons
  that `explain` gives. So a row may match a start by a value that's cleared or masked in the copy,
  and a masked reference still brings in the row that it had referred to, unless it's cut.
- A mask leaves a null as it is, even one that a cut has just made. An empty text is masked.
- A mask is refused with its position if its table or column isn't in the schema, if it names
  several columns, if its column is already masked or belongs to the key, or if its value is of the
  wrong kind, or is `null` where the column can't be null.
- A reference's column may be masked with `null`, or with a value that leaves it leading to a row of
  the copy. Otherwise the mask is refused with its position. If the reference has one column and the
  source has no such row, `preview` and `extract` say so at once. Any other is found at the end of
  the extraction, and that copy is never finished.
- A mask hides a cleared reference's whole key, whatever its value, even if it's on a column that
  the cut doesn't clear. Another reference to the same row, with no mask, still shows that key.
- With cuts, an extraction goes through its rows once more. Those batches count for `--stop-after`
  and `--checkpoint`, but not in the `batches of keys` line.
- What `extract`, `explain` and `summary` say of cleared references covers all of an extraction's
  runs, and needs no source. A later load changes none of it, and restores no cleared value, even if
  it adds the row that was referred to. `summary` doesn't count rows that were loaded later.
- A checkpoint comes only between batches, even if one parent has millions of children.
- A new store or copy needs a folder that's missing or empty. Nothing is ever overwritten.
- An extraction resumes only with an unchanged source and the same plan, apart from comments,
  spacing, and the order and repeats in a list. Otherwise it's refused, and you remove the folder to
  start over. A value that's added, dropped or changed makes another plan, even if no row has it.
  So does adding, dropping or changing a cut or a mask, or changing the order of the cuts or of the
  masks, but not moving one past a line of another kind. Running a finished extraction again prints
  the same lines and changes no rows.
- A copy that has saved progress from a store which this release built doesn't resume from an older
  release's build of the same rows.
- A row may have several reasons to be in a copy. `explain` gives the first that was found, which
  can depend on `--batch`, and `summary` counts the row under that one. A chosen row is never
  explained as a required one.
- A finished copy is an ordinary store, with the source's whole schema. It can be loaded into and
  extracted from. Its masks don't apply to what's loaded later, or to a copy of it.
- A CSV header has to name every column of its table, in any order. `dump` prints in order of key.
- One command at a time may write a store, and another is refused at once. Readers never wait, and
  see the store as it was at one commit.
- A command keeps to the store that it opened. If that folder is moved, or a link to it is changed,
  the command goes on there, and leaves alone whatever has taken its name. If the folder is removed,
  a command that's writing it fails. A store may be reached by a link, but its files can't be links.
- A command that's killed or fails while it commits may or may not have taken effect, and a power
  cut may still undo it. One that has reported success is durable.
