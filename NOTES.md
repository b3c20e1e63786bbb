# Notes

## Open questions
None.

## Rules that must always hold
1. Every count that I'm shown is exact. Two different values are never taken for the same one.
2. I get the same report however little memory there is, and however the work is split.
3. A blank never counts as a match, or as a mismatch.
4. `007` and `7` are different values, unless I say that leading zeros don't matter.
5. A field is proposed as a link's target only if none of its values repeats.
6. If nearly all of a field's values are in a unique field, I'm told of that link.
7. An example mismatch really is in the one field, and really isn't in the other.
8. A file is read with the separator and header line that I give, whatever it holds, and no other
   file is affected.
9. Plain spaces before a cell's opening quote never change the report, however the work is split.
10. A table gets exactly the links, counts and examples that one file with all of its rows would get,
    however little memory there is.
11. A table's field is never proposed as a target if a value repeats anywhere in its files.
12. With `--match-numbers`, adding `.0` to a whole number, or a zero to the end of a number's
    decimals, never changes a link, a count or an example. Nothing is rounded.
13. For every file that's read, I'm warned of any rows with too few or too many cells, with the exact
    count, however the work is split.
14. With a note skipped, I get the report that I'd get if it weren't there.

## Other rules
- "Nearly all" is 95% of a field's distinct values, however many rows each is in, unless
  `--min-match` changes it.
- Blanks don't stop a field from being unique. `N/A`, `NULL` and `-` are values, not blanks.
- Only delimited text is read. A workbook has to be saved as CSV.
- Spaces around a value are dropped, including no-break spaces. A cell of only spaces is blank.
- Case and accents matter, as does how an accent is encoded in Unicode. `7` isn't `7.0` without
  `--match-numbers`.
- The encoding is judged cell by cell, since files of mixed encodings matter more. A cell that isn't
  valid UTF-8 is read as Windows-1252.
- An ignored leading zero has to be followed by a digit, so `000` is `0`, `012-A` is `12-A`, and `0.5`
  stays. A field with both `007` and `7` is then not unique.
- `--match-numbers` alone keeps leading zeros, so `007.0` is `7` only with `--ignore-leading-zeros` too.
- Two fields of one file or table can be linked, and two unique fields can each be the other's target.
- A link "may be chance" if it rests on one value. It also may if its target is a run of serial
  numbers, and the source uses under half of them or is itself a unique run. These are listed last.
- Within each list, the links with the most values found come first. Percentages round down.
- The examples are the first three mismatches in byte order, each cut at 120 bytes.
- A field that would be a likely target, but for repeats in up to a fifth of its filled cells, is
  named at the end of the report. It isn't proposed.
- A folder gives the .csv, .tsv, .psv, .tab, .txt and .dat files anywhere below it. Others get a
  warning, and hidden ones are passed over. A symbolic link that leads out of it is refused.
- A file that's named twice is read once. Pipes, binary files and UTF-16 are refused.
- The separator and the header are guessed from the first 50 lines. Titles above the header are
  skipped with a warning, except under `--no-header`. With no separator, each line is one value.
- With only `--separator`, titles are looked for under that separator. If none is found, the first
  row is the header.
- With only `--header-line`, the separator is guessed as if the file began on that line, and nothing
  more is skipped as a title. Whether it's binary or UTF-16 is also judged from that line on.
- A line of only spaces isn't empty, so it can be given as a header line.
- A file that's named twice is corrected by the name in the report. One whose name is shown with `�`
  can be given that way, unless another looks the same, or by its real name.
- A row with too few or too many cells is read by position. Extra cells are left out. They make it too
  long even if they're blank, and even if every row ends in a spare separator.
- Under `--no-header`, a file is as wide as its first row or its usual row, whichever is wider.
- A quote opens a cell at its start, or after plain spaces there. After anything else, including a
  tab or a no-break space, it's ordinary text. One that isn't closed where a cell ends stops the
  run, unless its file is skipped as a note. A second stray quote can close it, and that isn't caught.
- A file with several names, as through a link, is a note only if each was found in a folder and ends
  in `.txt`. A table can have the name of a note that's skipped.
- A field with a blank or repeated heading is named by its position, as in `column 3`.
- A pattern, like a correction, can spell a file's name with `�` or as it really is. It takes every
  file that it matches either way. A table can't have either spelling as its name.
- A table's fields are matched as the report spells them, so a tab in one heading matches a line break
  in another, since both are shown as `�`. A rename's OLD can have either the `�` or the real one.
- A repeated heading is matched, and renamed, by its whole name, as in `rfc (column 3)`.
- Giving the same rename twice is refused, like any two renames of one field. Renaming a field to its
  own name changes nothing.
- An empty file can be in a table, and lacks all of its fields.
- Where the order of fields decides, as between links with as many values found, a table's fields are
  in the table's order, at the place of its first file.
- `--memory` is at least 4K. The table goes over it only for its longest value, or for values that
  no range of hashes can separate. README.md says what it leaves out.
- A rewrite that keeps a file's size and time may go unnoticed.
- The number of parts that a warning gives can differ from run to run. The report doesn't.
- If several rows have unclosed quotes, the first in the pile is reported. One in the first 16 KB of
  a file comes before those, since it's met while that file's header is read.
