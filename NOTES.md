# Notes

## Open questions
- **Which references are "required"?** Taken to be every reference that has a value, even in a
  column that may be null. The other reading would blank such columns, and so change rows.
- **Which children does a limit keep?** Those with the lowest keys, so that the answer doesn't
  depend on the order of the work. The limit is on what that relationship brings in. A parent can
  end up with more children, if other rows require them or the plan chooses them another way.

## Rules that must always hold
1. Every reference in my copy points to a row in my copy, even when tables refer in circles.
2. No row is in my copy twice, and each is exactly as it is in the source.
3. I get the rows that I asked for and the rows that they require, and no others. A row that is
   there only as a required parent never brings in its other children.
4. If an extraction is stopped in any way and I run it again, I get the same rows as if it hadn't
   been. Until then, nobody can mistake the unfinished copy for a finished one.
5. Every row of my copy has a true explanation, which leads back to one of my starting conditions.
6. My data is never lost or quietly wrong: an extraction doesn't change its source, a load happens
   completely or not at all, and a damaged file is reported.
