# Notes

## Open questions
- **How many is "nearly all"?** Taken as 95% of a field's distinct values, however many rows each
  is in. `--min-match` changes it.
- **Do blanks stop a field from being unique?** Taken as no, since a blank isn't a value.
- **Are `N/A`, `NULL` and `-` blanks?** Taken as no. They're values like any other.
- **Which formats are "data files"?** Taken as delimited text. A workbook has to be saved as CSV.
- **Should the user be able to correct a guessed layout?** There's only `--no-header`, for the whole
  pile. A title that looks like a row, as `Pagos, 2024` over three columns or `Informe,` over two
  does, is taken for the header. And commas in every amount can outvote the real separator, if
  there's no header or the titles have commas too. The file's links can then be missed.
- **Does a quote after a space open a cell, as in `1, "A"`?** Taken as no. The quotes are then part
  of the value, so it doesn't match `A`, and ` ""` isn't blank.
- **Is the encoding a file's or a cell's?** Taken as a cell's, so that mixed files work. But a
  Windows-1252 cell can pass for UTF-8, as `JOSÉ` with a no-break space after it does, and not match.
- **Should `--memory` cover the counts of pairs?** Taken as no. With 16,000 fields they can take 4 GB.
- **Should a file that's rewritten mid-run, with its size and time kept, stop the run?** It usually
  doesn't, and the counts then mix both versions. Watching its status-change time would catch that,
  but would also stop a run when only the file's permissions or tags changed.

## Rules that must always hold
1. Every count that I'm shown is exact. Two different values are never taken for the same one.
2. I get the same report however little memory there is, and however the work is split.
3. A blank never counts as a match, or as a mismatch.
4. `007` and `7` are different values, unless I say that leading zeros don't matter.
5. A field is proposed as a link's target only if none of its values repeats.
6. If nearly all of a field's values are in a unique field, I'm told of that link.
7. An example mismatch really is in the one field, and really isn't in the other.

## Other rules
- Spaces around a value are dropped, including no-break spaces. A cell of only spaces is blank.
- Case and accents matter, as does how an accent is encoded in Unicode, and `7` isn't `7.0`.
- A cell that isn't valid UTF-8 is read as Windows-1252.
- An ignored zero has to be followed by a digit, so `000` is `0`, `012-A` is `12-A`, and `0.5` stays.
  A field with both `007` and `7` is then not unique.
- Two fields of one file can be linked, and two unique fields can each be the other's target.
- A link "may be chance" if it rests on one value. It also may if its target is a run of serial
  numbers, and the source uses under half of them or is itself a unique run. These are listed last.
- Within each list, the links with the most values found come first. Percentages round down.
- The examples are the first three mismatches in byte order, each cut at 120 bytes.
- A field that would be a likely target, but for repeats in up to a fifth of its filled cells, is
  named at the end of the report. It isn't proposed.
- A folder gives the .csv, .tsv, .psv, .tab, .txt and .dat files anywhere below it. Others get a
  warning, and hidden ones are passed over. A symbolic link that leads out of it is refused.
- A file that's named twice is read once. Pipes, binary files and UTF-16 are refused.
- The separator and the header are guessed from the first 50 lines. Titles above the header are
  skipped with a warning, except under `--no-header`. With no separator, each line is one value.
- A row with too few or too many cells is read by position, with a warning. Extra cells are left out.
- Under `--no-header`, a file is as wide as its first row or its usual row, whichever is wider.
- A quote inside a cell is ordinary text. One that opens a cell and swallows later rows stops the run.
- A field with a blank or repeated heading is named by its position, as in `column 3`.
- `--memory` is at least 4K. The table goes over it only for its longest value, or for values that
  no range of hashes can separate.
- The number of parts that a warning gives can differ from run to run. The report doesn't.
- If several rows have unclosed quotes, the first in the pile is reported. One in the first 16 KB of
  a file comes before those, since it's met while that file's header is read.
