# fieldlinks

Finds which fields in a pile of undocumented data files refer to one another. It reports each field
whose values are nearly all in another field where no value repeats, with examples of those that
aren't.

    stet build -o tmp/fieldlinks
    tmp/fieldlinks sample --min-match 80 --ignore-leading-zeros

```
File                    Rows  Fields  Separator
sample/contratos.csv       8       3  comma
sample/pagos.csv           5       4  comma
sample/proveedores.csv     5       3  semicolon

Likely links: 3

sample/contratos.csv:rfc_proveedor -> sample/proveedores.csv:rfc
  values found: 4 of 5 (80.0%), among the target's 5
  not found: "FAN230101AA9"

sample/pagos.csv:num_contrato -> sample/contratos.csv:contrato
  values found: 4 of 4 (100.0%), among the target's 8

sample/pagos.csv:cve_prov -> sample/proveedores.csv:clave
  values found: 3 of 3 (100.0%), among the target's 5
```

Name any number of files or folders. Cells may be separated by commas, semicolons, tabs or bars, in
UTF-8 or Windows-1252. Counts are of different values, not of rows, and blanks are left out.

| Option | What it does |
|-|-|
| `--min-match PERCENT` | The share of a field's values that its target must have. The default is 95. |
| `--ignore-leading-zeros` | Takes `007` and `7` as the same value. |
| `--memory SIZE` | Limits the table of values, as in `500M`. The default is half of the free memory. |
| `--no-header` | Takes the first row of each file as data. |

It exits with 0 whether or not there are links, with 2 for a bad option or a file that it can't
read, and with 3 if the report couldn't be written. NOTES.md has the finer rules.

## How it works

All values go in one flat hash table (src/value_table.stet), whose buckets are cache lines. It's
divided into 16 regions, so that each core can fill one while the others fill the rest.

- **A short value is inline,** in one to four words, along with a mask of the fields that hold it
  (src/value_keys.stet). A number or a date of up to ten characters takes one word, and text of up to
  26 bytes takes at most four. Past 511 fields, the mask takes a word of its own.
- **A mask lists a value's first few fields.** With more, it points to a full bitmask. Those are
  stored by columns, so that an overlap is a count of shared bits (src/field_masks.stet).
- **A longer value takes one word,** with part of its hash and a bookmark to its cell. If that hash
  turns up again, the cell is read back, and the values are stored and compared byte by byte
  (src/long_values.stet). So ids and titles that appear once are never stored.
- **Cells are read a column at a time** (src/readers.stet), and a column's recent repeats are dropped
  before they reach the table (src/repeats.stet).

One sweep of the table counts the overlap of every pair of fields, and another picks out the example
mismatches (src/sweeps.stet).

If the table outgrows `--memory`, the files are read once for each of several ranges of hashes, and
the counts are added up (src/surveys.stet). Nothing is written to disk.

`python3 bench/make_pile.py FOLDER` writes 40 files with 1.5 GB, 350 fields and 12 million rows. On
four cores of a shared machine, with the files in its cache, they take:

| | Time | Peak memory |
|-|-|-|
| By default, or with `--memory 500M` | 1.2 s | 425 MB |
| With `--memory 200M`, in three parts | 3 s | 255 MB |

`--memory` doesn't cover the rows that are being read and the spare room in lists, which take 30 to
100 MB, or the counts of pairs. Those take up to 80 MB for 2,000 fields, and four times as much for
twice as many.

src/main.counts tells the compiler which branches are usual. After changing a busy loop, renew it
with `stet build --profile -- tmp/main FOLDER`.

## What's proved, and what's tested

Proved:
- Given the counts, a link is proposed exactly when its target has as many different values as
  filled cells, and has enough of the source's values. No field is linked to itself, or to one with
  which it has nothing in common.
- The ranges that split the work follow one another with no hash skipped or repeated, also after
  one is narrowed. The loop that goes through them is only tested.
- The rule for leading zeros drops none unless you ask, and then just those before another digit.
- Two bit tricks, in the search for quotes and the lists of fields.

Only tested:
- That the counts are exact however the work is split, that blanks never count, and that the example
  mismatches are real. These are compared with a plain model on generated piles, and with Python's
  `csv` and sets on a pile of 37 files.
- Packing values into words, dropping repeats and reading bookmarks back. The reader is compared with
  a plain version that takes one cell at a time.
- That the table keeps to `--memory`.
- Starting again with wider masks when some 12 million values have full bitmasks.
- Reading files, guessing their layout, judging which links may be chance, and wording the report.

Checked as it runs: a file whose size or time changes while it's being read stops the run, and the
program can only read what its command line names.
