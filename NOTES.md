# Notes

## Open questions
- **How many is "nearly all"?** Taken as 95% of a field's distinct values, however many rows each
  is in. `--min-match` changes it.
- **Do blanks stop a field from being unique?** Taken as no, since a blank isn't a value.
- **Are `N/A`, `NULL` and `-` blanks?** Taken as no. They're values like any other.
- **Which formats are "data files"?** Taken as delimited text. A workbook has to be saved as CSV.

## Rules that must always hold
1. Every count that I'm shown is exact. Two different values are never taken for the same one.
2. I get the same report however little memory there is, and however the work is split.
3. A blank never counts as a match, or as a mismatch.
4. `007` and `7` are different values, unless I say that leading zeros don't matter.
5. A field is proposed as a link's target only if none of its values repeats.
6. If nearly all of a field's values are in a unique field, I'm told of that link.
7. An example mismatch really is in the one field, and really isn't in the other.
