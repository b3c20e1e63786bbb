# fieldlinks

Finds which fields in a pile of undocumented data files refer to one another. It reports each field
whose values are nearly all in another field where no value repeats, with examples of those that
aren't.

    stet build -o tmp/fieldlinks
    tmp/fieldlinks sample --min-match 80 --ignore-leading-zeros

```
File                    Rows  Fields  Separator
sample/contratos.csv       8       3  comma
sample/pagos.csv           5       4  comma
sample/proveedores.csv     5       3  semicolon

Likely links: 3

sample/contratos.csv:rfc_proveedor -> sample/proveedores.csv:rfc
  values found: 4 of 5 (80.0%), among the target's 5
  not found: "FAN230101AA9"

sample/pagos.csv:num_contrato -> sample/contratos.csv:contrato
  values found: 4 of 4 (100.0%), among the target's 8

sample/pagos.csv:cve_prov -> sample/proveedores.csv:clave
  values found: 3 of 3 (100.0%), among the target's 5
```

Name any number of files or folders. Cells may be separated by commas, semicolons, tabs or bars, in
UTF-8 or Windows-1252. Counts are of different values, not of rows, and blanks are left out.

| Option | What it does |
|-|-|
| `--min-match PERCENT` | The share of a field's values that its target must have. The default is 95. |
| `--ignore-leading-zeros` | Takes `007` and `7` as the same value. |
| `--memory SIZE` | Limits the table of values, as in `500M`. The default is half of the free memory. |
| `--no-header` | Takes the first row of each file as data. |

It exits with 0 whether or not there are links, with 2 for a bad option or a file that it can't
read, and with 3 if the report couldn't be written. NOTES.md has the finer rules.

## How it works

All values go in one flat hash table (src/value_table.stet). A slot is 32 bytes: a value of up to 23
bytes, or a pointer to a longer one, and a word for the fields that hold it. With up to 64 fields,
that word is a bitmask. With more, it lists up to four, or points to a full bitmask. One sweep of
the table counts the overlap of every pair of fields, and another picks out the example mismatches.

If the table outgrows `--memory`, the files are read once for each of several ranges of hashes, and
the counts are added up (src/surveys.stet). Nothing is written to disk.

For 37 files with 3 GB, 579 fields and 231 million cells, on four cores:

| | Time | Peak memory |
|-|-|-|
| In one table | 7 s | 1.8 GB |
| With `--memory 500M`, in four parts | 20 s | 480 MB |

`--memory` doesn't cover the rows that are being read, which take 30 to 100 MB, or the counts of
pairs. Those take up to 80 MB for 2,000 fields, and four times as much for twice as many.

## What's proved, and what's tested

Proved:
- Given the counts, a link is proposed exactly when its target has as many different values as
  filled cells, and has enough of the source's values. No field is linked to itself, or to one with
  which it has nothing in common.
- The ranges that split the work follow one another with no hash skipped or repeated, also after
  one is narrowed. The loop that goes through them is only tested.
- The rule for leading zeros drops none unless you ask, and then just those before another digit.
- Two bit tricks, in the search for quotes and the lists of fields.

Only tested:
- That the counts are exact however the work is split, that blanks never count, and that the example
  mismatches are real. These are compared with a plain model on generated piles, and with Python's
  `csv` and sets on a pile of 37 files.
- Reading files, guessing their layout, judging which links may be chance, and wording the report.

Checked as it runs: a file whose size or time changes while it's being read stops the run, and the
program can only read what its command line names.
