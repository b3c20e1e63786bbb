# Reviews

The four bugs below have since been fixed, and the question about `--match-numbers` is settled in
NOTES.md.

## 2027-01-08, at 427cb1a

One bug was found. No count was wrong for a well-formed file whose layout was given.

### What was tried
- About 2,500 random piles against a separate Python model of the links, counts, examples and their
  order, each with ample memory and with 4K to 1M. They mixed tables, both options for zeros, every
  separator and line ending, both encodings, quotes, ragged rows, values of each key size and over
  511 fields. Their layouts were given, not guessed. All agreed.
- The 1.5 GB benchmark in 1 to 19 parts, with and without the options for zeros. Splitting it never
  changed the report.
- 3,000 files, 8,000 fields, two copies of a 600 MB file, huge cells, JSON in a .txt and one core.
  None took over 6 s.
- A file that's cut short, added to, replaced or removed during a run. Each stopped it.
- Symbolic links, a folder named along with its parent, a pipe, the report saved into the pile,
  names that aren't UTF-8, and the extremes of `--memory` and `--header-line`. Nothing panicked.

### Bug: a row with too many cells gets no warning if the extra ones are blank
This happens when a name has an unquoted comma, and the last field is empty in that row.

    mkdir d
    printf 'rfc\nAAA\nBBB\nCCC\n' > d/padron.csv
    printf '%s\n' folio,proveedor,rfc,notas P1,SOL,AAA, 'P2,ACME, S.A.,BBB,' \
      P3,LUNA,CCC, P4,SOL,AAA,urgente > d/pagos.csv
    tmp/main d

- **The right answer** includes the warning `d/pagos.csv: 1 row has too few or too many cells, first
  at line 3`. That row has five cells where all the others have four, and NOTES.md says that such a
  row "is read by position, with a warning". It's the only sign that `S.A.` was taken for an `rfc`.
- **The program** prints `Likely links: 0`, warns of nothing and exits with 0. So
  `d/pagos.csv:rfc -> d/padron.csv:rfc`, which is 3 of 3 once the name is quoted, is missed with no
  hint. With `x` for that row's note, the warning does appear.

### For the owner to decide
Each of these was seen, and could hurt a user. They're known gaps or fair choices, and not bugs.

1. **Should two stray quotes that join rows get a warning?** Under `id,d,m`, the rows
   `A1,"TUBO PVC,5`, `A2,CODO,6` and `A1,TUBO 1/2",7` are silently read as one. `A2` is lost, and `id`
   is proposed as a target though `A1` repeats. Ditto marks (`"`) in two rows also join them. It's
   valid CSV, but NOTES.md's "swallows later rows stops the run" reads as if it were caught.
2. **Should the report show each file's header?** A wrong guess can be silent, and the table of files
   then looks right, but for one row too many. Excel's first line `sep=;`, or the padded title
   `Informe,`, becomes the header of a two-field file. The real heading then counts as a value, which
   can take a small file's link under 95%. A one-field list in which most names have a comma, such
   as `ACME, S.A.`, is split there and loses its header and first row, though with a warning.
3. **Should `--memory` cover the counts of pairs?** Empty columns add to them. 24 files (39 MB) with
   the same 20 fields and values, padded with commas to a spreadsheet's 16,384 columns, took 2 GB
   under `--memory 100M`. 3,000 files with three fields each took 900 MB under `--memory 10M`.
4. **Should `--match-numbers` also ignore leading zeros?** This is NOTES.md's open question. An export
   that makes a code a decimal is likely to drop its zeros too. `01101` and `1101.0` then don't
   match, with no hint, until `--ignore-leading-zeros` is added.
5. **Is judging the encoding cell by cell still right?** In Windows-1252, `JOSÉ` with a no-break space
   after it is read as `JOSɠ`. That silently lost a link between two lists of the same three names.
6. **Is it enough to watch a file's size and time?** A rewrite that kept both, during a split run,
   gave exit code 0 and "1,999,972 values in 2,000,000 cells". Both versions were unique.
7. **Should a symbolic link to an outside folder be refused,** as NOTES.md suggests? In a folder, one
   to an outside file is. One to a folder is "skipped, since it isn't named like delimited text",
   which doesn't say that a whole folder of data was left out.
8. **Which line should an unclosed quote be reported at?** If an earlier cell in its row spans lines,
   a small file gives the quote's own line. With 100,000 more lines, it gives the row's first.

## 2027-01-08, second review, at f4adda2

Three bugs were found. Two are about memory, and one is slight. No count was wrong for a file whose
layout was right. The code hasn't changed since the first review, so its bug still stands.

### What was tried
- About 47,000 small piles of hostile bytes, with **guessed** layouts: stray quotes, byte-order marks,
  zero bytes, broken UTF-8, odd spaces and files cut short. None panicked, and 4K to 50K of memory
  never changed a report or an error. About 37,000 gave a report, and its rows, links and counts
  agreed with a Python model that took the guess as given. The model couldn't read 20 of those, each
  with a stray quote and skipped titles. The other 10,000 were refused, and I didn't check why.
- Peak memory and time on other shapes of pile: a 5 GB file, 30 million serial numbers, 100 columns
  of long values, cells of megabytes, 365 daily copies of a list, and 50,000 files as one table.
  Splitting never changed a report. With the default memory, none took over 10 s.
- Files that weren't in the cache, or only partly, a run suspended for 75 s, a limit of 20 open
  files, dates from 1901 to 2440, and full or closed outputs. All behaved.
- `.`, `..` and hidden folders as arguments, broken and looping links, and odd values for options.

### Bug 1: examples of long values take gigabytes, whatever `--memory` says
These are 100 versions of a list of 60 long values, such as boundaries, that differ in three each.

    mkdir d
    python3 -c "
    for f in range(100):
        ids = [*range(57), *range(100 + 3*f, 103 + 3*f)]
        open(f'd/s{f:03}.csv', 'w').write('forma\n' + ''.join(f'P{i}' + 'x'*30000 + '\n' for i in ids))"
    /usr/bin/time -f '%M KB' tmp/main d --memory 20M > report

- **The right answer** is a peak of about 120 MB at most. README.md says that `--memory` leaves out
  just 30 to 100 MB and the counts of pairs, which are tiny for 100 fields. The report is under 5 MB,
  and shows 120 bytes of each example.
- **The program** takes **1,880 MB** for these 172 MB of files, and doesn't split the work. With
  `--min-match 100`, which leaves no examples to show, it takes 21 MB. With 200 files it takes
  **7,500 MB**, under `--memory 50M` or by default, which is more than many laptops have free.

### Bug 2: long values that are in two files take half as much again as `--memory`
    mkdir e
    (echo t; seq -f 'T%0199.0f' 5000000) > e/a.csv
    head -n -5 e/a.csv > e/b.csv
    /usr/bin/time -f '%M KB' tmp/main e --memory 500M

- **The right answer** is a peak of at most 600 MB, by the same sentence of README.md. There are two
  fields, one link with examples, and no value over 200 bytes.
- **The program** took **691 to 791 MB** in eight runs on four cores, and up to 857 MB with random
  values of that size. Under `--memory 250M` it took 445 MB. The reports were right. Someone who sets
  the limit by README.md, to fit a small machine, could run out.

### Bug 3 (slight): serial numbers of 20 digits aren't seen as a run
    mkdir f
    (echo folio; seq -f '202400000000000000%.0f' 10 40) > f/a.csv
    head -4 f/a.csv > f/b.csv
    tmp/main f

- **The right answer** has `f/b.csv:folio -> f/a.csv:folio` among the links that may be chance. By
  NOTES.md, that's where it goes if the target is a run of serial numbers and the source uses under
  half of them. It's listed there if the numbers have two zeros fewer.
- **The program** lists it as likely. Its counts are right.

### For the owner to decide
Each of these was seen, and could hurt a user. They're known gaps or fair choices, and not bugs.

1. **Should a pattern match a file by any of its names?** With a link `d/actual.csv` to
   `d/contratos_2024.csv`, that file goes by the link's name. `--table 'c=d/contratos_*'` then leaves
   2024 out with no warning, and proposes a target that repeats across the years. Only the report's
   lists of files show it.
2. **Should a second copy of a file in a table get a warning?** With `contratos_2024 (1).csv` beside
   `contratos_2024.csv` and one other year, over a fifth of the cells are repeats. So the link is
   gone, and its target isn't named at the end of the report either.
3. **Should quotes count in guessing the separator?** The header `"rfc";"apellido, nombre"`, over rows
   like `"AAA";"PEREZ, JUAN"`, is valid only with semicolons. It's split at the commas with no warning,
   and the link from `rfc` is missed.
4. **Should titles be looked for in more files?** These give no warning, and lose a link. In a list
   with one field, `Padron 2024` above `rfc` becomes the header, and `rfc` a value. So does a title
   with two cells, such as `Fecha:,2024-01-01,,`, above four fields. Three titles over a header and
   two rows make the file one of whole lines.
5. **Should invisible characters be dropped, or shown?** `BBB` with a zero-width space after it doesn't
   match, and nor does `CCC` after the byte-order mark that joining two files leaves. The examples
   look like `"BBB"` and `"CCC"`, which are in the target. A cell of just that space isn't blank.
6. **Should a line break in a quoted cell match however it's written?** The same values with CR LF in
   one file and LF in another give no link.
7. **Should one outlying code end a run of serial numbers?** A catalog of 1 to 32, with 99 for "not
   given", makes a column of months a likely link, and not one that may be chance.
8. **Should a link be refused if it leads to a file that's being read anyway?** `d/l.csv` to
   `../d/y.csv` stops the run, though the same link by its whole path doesn't. So does one into another
   folder that's also named. The message tells the user to edit package.stet.
9. **Should a zero byte in a cell mean that a file is binary?** An export that writes one for an empty
   cell is refused with "Save it as CSV first", if it comes in the first 256 bytes.
