# Reviews

## 2027-01-08, at 427cb1a

One bug was found. No count was wrong for a well-formed file whose layout was given.

### What was tried
- About 2,500 random piles against a separate Python model of the links, counts, examples and their
  order, each with ample memory and with 4K to 1M. They mixed tables, both options for zeros, every
  separator and line ending, both encodings, quotes, ragged rows, values of each key size and over
  511 fields. Their layouts were given, not guessed. All agreed.
- The 1.5 GB benchmark in 1 to 19 parts, with and without the options for zeros. Splitting it never
  changed the report.
- 3,000 files, 8,000 fields, two copies of a 600 MB file, huge cells, JSON in a .txt and one core.
  None took over 6 s.
- A file that's cut short, added to, replaced or removed during a run. Each stopped it.
- Symbolic links, a folder named along with its parent, a pipe, the report saved into the pile,
  names that aren't UTF-8, and the extremes of `--memory` and `--header-line`. Nothing panicked.

### Bug: a row with too many cells gets no warning if the extra ones are blank
This happens when a name has an unquoted comma, and the last field is empty in that row.

    mkdir d
    printf 'rfc\nAAA\nBBB\nCCC\n' > d/padron.csv
    printf '%s\n' folio,proveedor,rfc,notas P1,SOL,AAA, 'P2,ACME, S.A.,BBB,' \
      P3,LUNA,CCC, P4,SOL,AAA,urgente > d/pagos.csv
    tmp/main d

- **The right answer** includes the warning `d/pagos.csv: 1 row has too few or too many cells, first
  at line 3`. That row has five cells where all the others have four, and NOTES.md says that such a
  row "is read by position, with a warning". It's the only sign that `S.A.` was taken for an `rfc`.
- **The program** prints `Likely links: 0`, warns of nothing and exits with 0. So
  `d/pagos.csv:rfc -> d/padron.csv:rfc`, which is 3 of 3 once the name is quoted, is missed with no
  hint. With `x` for that row's note, the warning does appear.

### For the owner to decide
Each of these was seen, and could hurt a user. They're known gaps or fair choices, and not bugs.

1. **Should two stray quotes that join rows get a warning?** Under `id,d,m`, the rows
   `A1,"TUBO PVC,5`, `A2,CODO,6` and `A1,TUBO 1/2",7` are silently read as one. `A2` is lost, and `id`
   is proposed as a target though `A1` repeats. Ditto marks (`"`) in two rows also join them. It's
   valid CSV, but NOTES.md's "swallows later rows stops the run" reads as if it were caught.
2. **Should the report show each file's header?** A wrong guess can be silent, and the table of files
   then looks right, but for one row too many. Excel's first line `sep=;`, or the padded title
   `Informe,`, becomes the header of a two-field file. The real heading then counts as a value, which
   can take a small file's link under 95%. A one-field list in which most names have a comma, such
   as `ACME, S.A.`, is split there and loses its header and first row, though with a warning.
3. **Should `--memory` cover the counts of pairs?** Empty columns add to them. 24 files (39 MB) with
   the same 20 fields and values, padded with commas to a spreadsheet's 16,384 columns, took 2 GB
   under `--memory 100M`. 3,000 files with three fields each took 900 MB under `--memory 10M`.
4. **Should `--match-numbers` also ignore leading zeros?** This is NOTES.md's open question. An export
   that makes a code a decimal is likely to drop its zeros too. `01101` and `1101.0` then don't
   match, with no hint, until `--ignore-leading-zeros` is added.
5. **Is judging the encoding cell by cell still right?** In Windows-1252, `JOSÉ` with a no-break space
   after it is read as `JOSɠ`. That silently lost a link between two lists of the same three names.
6. **Is it enough to watch a file's size and time?** A rewrite that kept both, during a split run,
   gave exit code 0 and "1,999,972 values in 2,000,000 cells". Both versions were unique.
7. **Should a symbolic link to an outside folder be refused,** as NOTES.md suggests? In a folder, one
   to an outside file is. One to a folder is "skipped, since it isn't named like delimited text",
   which doesn't say that a whole folder of data was left out.
8. **Which line should an unclosed quote be reported at?** If an earlier cell in its row spans lines,
   a small file gives the quote's own line. With 100,000 more lines, it gives the row's first.
