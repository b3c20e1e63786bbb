# Notes

## Rules that must always hold
1. Every count that I'm shown is exact. Two different values are never taken for the same one.
2. However little memory there is, and however the work is split, I get the same report and the same
   warnings about my files, and every rule here holds.
3. A blank never counts as a match, or as a mismatch.
4. `007` and `7` are different values, unless I say that leading zeros don't matter.
5. A field is proposed as a link's target only if none of its values repeats, in any of its files.
6. If nearly all of a field's values are in a unique field, I'm told of that link.
7. An example mismatch really is in the one field, and really isn't in the other.
8. A file is read with the separator and header line that I give, whatever it holds, and no other
   file is affected.
9. Plain spaces before a cell's opening quote never change the report.
10. A table gets exactly the links, counts and examples that one file with all of its rows would get.
11. With `--match-numbers`, adding `.0` to a whole number, or a zero to the end of a number's
    decimals, never changes a link, a count or an example. Nothing is rounded.
12. For every file that's read, I'm warned of any rows with too few or too many cells, with the exact
    count.
13. With a note skipped, I get the report that I'd get if it weren't there.

## Other rules

### Values
- Spaces around a value are dropped, including no-break spaces. A cell of only spaces is blank.
- Blanks don't stop a field from being unique. `N/A`, `NULL` and `-` are values, not blanks.
- Case and accents matter, as does how an accent is encoded in Unicode.
- An ignored leading zero has to be followed by a digit, so `000` is `0`, `012-A` is `12-A`, and `0.5`
  stays. A field with both `007` and `7` is then not unique.

### The report
- Two fields of one file or table can be linked, and two unique fields can each be the other's target.
- Where the order of fields decides, as between links with as many values found, a table's fields are
  in the table's order, at the place of its first file.
- The examples are the first mismatches in byte order, each cut at 120 bytes.
- A field with a blank or repeated heading is named by its position, as in `column 3` or
  `rfc (column 3)`. A table matches and renames it by that whole name.
- The number of parts that a warning gives can differ from run to run.

### Files
- Pipes, binary files and UTF-16 are refused, and so is a symbolic link to a file outside its folder.
- A file that's named twice is read once, and is corrected by the name in the report.
- A file with several names, as through a link, is a note only if each was found in a folder and ends
  in `.txt`.

### Layouts
- The separator and the header are guessed from the first 50 lines. Titles above the header are
  skipped with a warning, except under `--no-header`. With no separator, each line is one value.
- With only `--separator`, titles are looked for under that separator. If none is found, the first
  row is the header.
- With only `--header-line`, the separator is guessed as if the file began on that line. Whether it's
  binary or UTF-16 is also judged from that line on.
- A line of only spaces isn't empty, so it can be given as a header line.
- Under `--no-header`, a file is as wide as its first row or its usual row, whichever is wider.

### Rows and quotes
- A row with too few or too many cells is read by position. Extra cells are left out. They make it too
  long even if they're blank, and even if every row ends in a spare separator.
- A quote opens a cell at its start, or after plain spaces there. After anything else, including a
  tab or a no-break space, it's ordinary text.
- If several rows have unclosed quotes, the first in the pile is reported. One in the first 16 KB of
  a file comes before those, since it's met while that file's header is read.

### Names in options
- A name that the report shows with `�` can be given that way, or as it really is. If two files look
  the same, a correction needs the real name, while a pattern takes every file that it matches either
  way.
- A table can't have either spelling of a file's name, but it can have the name of a skipped note.
- A table's fields are matched as the report spells them, so a tab in one heading matches a line break
  in another, since both are shown as `�`.
- Giving the same rename twice is refused. Renaming a field to its own name changes nothing.
- An empty file can be in a table, and lacks all of its fields.
