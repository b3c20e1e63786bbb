# fieldlinks

fieldlinks is a command that finds how a pile of undocumented data files fit together. It was written
for journalists who receive dozens of spending files, and need to know which field of the payments
refers to which field of the contracts.

It reports a *link* wherever nearly all of one field's values are in another field, and no value
repeats in that other one. The first field is the link's *source*, and the second is its *target*.

## Running it

Build the program, and give it any number of files or folders. This runs it on the four small files
in sample/:

    stet build -o tmp/fieldlinks
    tmp/fieldlinks sample --min-match 80 --ignore-leading-zeros

```
File                    Rows  Fields  Separator
sample/contratos.csv       8       4  comma
sample/pagos.csv           5       5  comma
sample/proveedores.csv     5       3  semicolon
sample/unidades.csv        6       2  comma

Likely links: 3

sample/contratos.csv:rfc_proveedor -> sample/proveedores.csv:rfc
  values found: 4 of 5 (80.0%), among the target's 5
  not found: "FAN230101AA9"

sample/pagos.csv:num_contrato -> sample/contratos.csv:contrato
  values found: 4 of 4 (100.0%), among the target's 8

sample/pagos.csv:cve_prov -> sample/proveedores.csv:clave
  values found: 3 of 3 (100.0%), among the target's 5

Weaker links, which may be chance: 1

sample/pagos.csv:mes -> sample/proveedores.csv:clave
  values found: 2 of 2 (100.0%), among the target's 5

Not proposed as targets, only because a few of their values repeat:
  sample/unidades.csv:unidad has 5 values in 6 cells
```

It reads delimited text, so a workbook has to be saved as CSV first. Cells may be separated by commas,
semicolons, tabs or bars, in UTF-8 or Windows-1252. Spaces before an opening quote don't matter, so
`1, "AAA"` reads as `1,"AAA"` does.

A folder stands for the .csv, .tsv, .psv, .tab, .txt and .dat files anywhere below it. Its other files
get a warning, and hidden ones are passed over.

| Option | What it does |
|-|-|
| `--min-match PERCENT` | It sets the share of a source's values that its target must have. The default is 95. |
| `--ignore-leading-zeros` | It takes `007` and `7` as the same value. |
| `--match-numbers` | It takes `7`, `7.0` and `7.00` as the same value. |
| `--memory SIZE` | It limits the memory for values, as in `500M`. See [Memory](#memory). |
| `--no-header` | It takes the first row of each file as data. |
| `--separator FILE=NAME` | It reads that file with `comma`, `semicolon`, `tab`, `bar` or `none`. |
| `--header-line FILE=N` | It says that the file's header starts on line N, or with 0 that it has none. |
| `--table NAME=PATTERN` | It takes the files that match as one table. |
| `--rename NAME:OLD=NEW` | In that table's files, it takes a field named OLD as named NEW. |

The report goes to standard output, and warnings go to standard error. The program exits with 0
whether or not there are links, and with 2 for a bad option or a file that it can't read. If the
report couldn't be written it exits with 3, or with 141 if that's because a pipe was closed.

## Reading the report

**The table of files** shows how each file was understood. Look it over first, since a wrong separator
or header hides that file's links.

**Likely links** are written as `source -> target`, and those with the most values found come first.
In the first one above, the contracts have 5 different values of `rfc_proveedor`, and 4 of those are
among the suppliers' 5. Counts are of different values, not of rows. Blanks are left out, and
percentages round down. `not found` shows up to three values that the target lacks, and says how many
more there are.

**Weaker links** meet the same rule, but unrelated fields could well match like that. Above, the
months 2 and 3 just happen to be among the suppliers' numbers. A link is listed here if it rests on
one value. It's also listed here if its target is a run of serial numbers, and its source either uses
under half of them or is itself such a run with no repeats.

**Fields that weren't proposed** would be the target of a likely link, but for repeats in up to a
fifth of their filled cells. Above, the list of units has `SAL` twice, so the contracts' `unidad` isn't
linked to it. If such a repeat is a mistake, correct it and run the program again. A field with more
repeats than that isn't mentioned.

The last two parts are left out when they're empty. NOTES.md has the finer rules, such as which values
count as the same.

## Correcting a layout

Each file's separator and header are guessed. **A guess can be wrong without a warning,** and that
file's links are then missed, so look over the report's table of files. The title `Pagos, 2024` can
pass for a header, and headerless rows such as `AAA;1,50` are split at the comma. To correct those:

    tmp/fieldlinks datos --header-line datos/pagos.csv=2 \
      --separator datos/montos.csv=semicolon --header-line datos/montos.csv=0

- FILE is all that comes before the last `=`, spelled as in the table of files. It has to be one of
  the files being read, and can have each option once.
- Lines count from 1, empty ones too. Those above the header are passed over, whatever they hold. A
  header line that's empty or past the end of the file is refused.
- For its file, `--header-line` overrides `--no-header`.
- What you don't give is still guessed, from what you do give.

## Many files as one table

If contracts come as a file a year, no one file may have enough of the numbers that payments refer
to. Make them a table, and it gets the links that one file with all of their rows would. For a folder
d with two years of contracts, that looks like this:

    tmp/fieldlinks d --table 'contratos=d/contratos_*.csv' --rename contratos:CODIGO=contrato

```
File                  Rows  Fields  Separator
d/contratos_2023.csv     3       2  comma
d/contratos_2024.csv     2       3  semicolon
d/pagos.csv              4       2  comma

Table contratos: 2 files, 5 rows, 3 fields
  d/contratos_2023.csv lacks moneda
  d/contratos_2024.csv

Likely links: 1

d/pagos.csv:num_contrato -> contratos:contrato
  values found: 3 of 3 (100.0%), among the target's 5
```

- PATTERN has to match a file's whole name, as in the table of files. `*` stands for any characters
  or none, including `/`, and nothing else is special. Quote it, to keep it from the shell. It adds
  no file to the pile, and has to match at least one.
- NAME is all that comes before the first `=`. It can't have a `:`, or be the name of a file that's
  being read. Give it again to add more files. A file can be in only one table.
- Each file keeps its own layout, and warnings give its own name and lines. It has no links of its own.
- Fields are matched by their exact names, so headerless files line up by `column 1` and so on. A
  file is blank in the fields that it lacks. If that's because a heading changed, rename it.
- OLD is all between the first `:` and the last `=`. One of the table's files has to have it, and it
  can be renamed once. Renames go by the files' own names, so they don't chain, and two can swap. A
  file can't end up with two fields of one name.
- A value that's in two of the files is a repeat, so that field isn't proposed as a target.

## Codes that were exported as decimals

If a catalog has `21101` and the payments have `21101.0`, nothing matches, and there's no warning.
With `--match-numbers` those are one value in every file, and so are `2.5` and `2.50`.

- A number is digits, perhaps followed by a point and more digits, and has to be the cell's whole
  value. Anything else is compared as usual, such as `-7.0`, `7.`, `.50`, `7,0` and `7e0`.
- Nothing is rounded, however many digits there are.
- Leading zeros still matter, so `007.0` is `007`. Add `--ignore-leading-zeros` to make it `7`.
- A field with both `150` and `150.0` has a repeat, so it isn't proposed as a target. In judging
  whether a link may be chance, `3.0` is a whole number.
- An example mismatch is shown, and put in order, without the zeros that end its decimals, so `10.00`
  is `10`. Headings stay as they are.

## Notes among the data

A quote that opens a cell and isn't closed stops the run, unless its file looks like a note, such as
`LEEME.txt`. That file is skipped with a warning, and you get the report that you'd get without it.
All of these have to be true:

- Its name ends in `.txt`, in capitals or not, and it has at most 16,384 bytes.
- It was only found in a folder. No argument, `--separator` or `--header-line` names it, and no
  `--table` pattern matches it.

A note with no such quote is read as data.

## Limits

- In judging whether a field is a run of serial numbers, a whole number can have up to 30 digits, not
  counting leading zeros. A longer one doesn't count as a number.
- The encoding is judged cell by cell, so that files of mixed encodings work. A cell that isn't
  valid UTF-8 is read as Windows-1252. One in Windows-1252 can pass for UTF-8 and not match, as `JOSÉ`
  does with a no-break space after it.
- A rewrite that keeps a file's size and time may go unnoticed, and the counts then mix both versions.
- Two stray quotes can make valid CSV, as `"TUBO PVC` in one row and `TUBO 1/2"` in a later one do.
  The rows between them are then joined into one, with no warning.
- A file with a symbolic link beside it can go by the link's name, and so miss a `--table` pattern. A
  link by way of `..` can stop the run, even if it leads to a file that's being read.
- A second copy of a file in a table, such as `contratos_2024 (1).csv`, makes its values repeat. That
  can hide the links to that table, with no warning.
- An invisible character, such as a zero-width space, prevents a match. So does a line break inside a
  cell that's CR LF in one file and LF in the other.
- A zero byte in a file's first 256 bytes makes it count as binary, and it's refused.

## Memory

`--memory` limits the hash table that holds the values. It has to be at least 4K, and the default is
half of the free memory. If the values don't fit, the program reads the files several times, and warns
that it split the work. That's slower, but the report is the same, and nothing is written to disk.

On four cores, a run takes at most 100 MB more than `--memory`, for the rows that are being read and
the spare room in lists. These come on top of that:

- The counts for each pair of fields take up to 80 MB for 2,000 fields, and four times as much for
  twice as many. With 16,000 fields, they can take 4 GB.
- The links and their examples take about as much as the report's own text.
- Each core holds a few copies of the row that it's reading, which matters if a row is very long.
- The hash table goes over the limit for its longest value, and for values that no split of the work
  can separate.

A pile of 40 files, with 1.5 GB, 350 fields and 12 million rows, was timed on four cores of a shared
machine, with the files in its cache:

| | Time | Peak memory |
|-|-|-|
| By default, or with `--memory 500M` | 1.2 s | 425 MB |
| With `--memory 200M`, in three parts | 3 s | 255 MB |

With its payments and its contracts as two tables, the same pile takes about a tenth less time. With
`--match-numbers`, it takes up to a tenth more.

## What's proved, and what's tested

Stet's prover checks a claim for every input, while a test tries only some. That a whole report is
exact, however the work is split, is **only tested**. Many of the steps that it rests on are proved.
Here is each, and where its proof stops.

| | This is proved | This is only tested |
|-|-|-|
| Links | Given the counts, a link is proposed exactly when its target has as many different values as filled cells, and has enough of the source's values. No field is linked to itself, or to one with which it has nothing in common. | The counts are right, so a target really has no repeats. The right links are called weaker, and the right fields are listed as not proposed. |
| Counting | Given the fields that hold a value, it counts once for each, and once for each pair. | Each value is counted, and only once. |
| Mismatches | Given the fields that hold a value, it can be an example only for a link whose source has it and whose target doesn't. | The start of each example's text is fetched, and the first three are shown. |
| Splitting the work | Every value's hash belongs to exactly one finished pass over the files, and new passes don't start forever. Adding two passes' counts loses no different value and no overlap. | A pass ends, reads every row once, takes just its own hashes and has its counts added in. The passes are few. |
| Blanks | No value that's sent to the hash table is empty or starts with a space. | `""` is a blank, and no filled cell is left out. |
| Leading zeros | The rule drops none unless you ask, and then just those before another digit. | Every cell's value follows the rule. |
| Matching numbers | The rule drops nothing unless you ask, and then just the zeros that end a number's decimals, and its point if none is left. So nothing is rounded. It gives the same value if `.0` is added to a whole number, or a zero to the end of a number's decimals. | Every cell's value follows the rule, so adding those zeros changes no link, count or example. |
| Correcting a layout | No guess overrides the separator that you give. If you give a header line, nothing below it is taken for a title. | That line is found, and the rows are read as you said. |
| Many files as one table | Given a file's headings, each is lined up with the table's only field of that name. Two columns are given the same field only if they're in different files of one table. | Patterns take the right files, renames are applied, and the fields are in order. A table's counts and repeats are those of one file with all of its rows. |
| Short values | A value is always packed the same way, and unpacks to itself. No two are packed alike, and a search of the hash table's bucket matches only the whole value. | Each is put in the right bucket, and is moved as the hash table grows. |
| Long values | One matches a stored value only if every byte is equal. A bookmark, which stands for a value that was left in its file, leads back to the file, column and position that it was made for. | The right cell is bookmarked, and it's read back whenever its hash turns up again. |
| Skipping repeats | A cell is skipped as a repeat only if it isn't blank, and the same bytes were kept earlier in its field. | It still counts as a filled cell. |
| Which fields hold a value | Each value has a mask, which is the set of fields that hold it. Adding a field to a mask adds just that field, and changes no other mask. | Each mask stays with its own value. |

These gaps apply throughout:

- The proofs on counting and mismatches cover a value that's in one or two fields, or up to four in a
  very large pile. Values that are in more are handled in bulk, which is only tested. So is counting
  the amounts, dates and long values that are in just one field, since those take shortcuts.
- Reading a file is only tested: guessing its layout, finding its rows and cells, taking off quotes
  and decoding Windows-1252. It's proved that the shortcuts for plain cells take none that still
  has quotes, spaces or zeros to drop, or bytes to decode.
- It's only tested that rows with too few or too many cells are counted exactly, that just the right
  notes are skipped, and that skipping one changes nothing else.
- It's only tested that each option reaches its rule and just the files that it's for, that the
  program keeps to `--memory`, and that the report prints what was found.
- No proof rules out a crash, or that a good file is refused.

These are checked as the program runs:

- A file whose size or time changes while it's being read stops the run. A change that keeps both is
  noticed only if it alters a long value that's read back to be compared.
- If too many values are in many fields, a pass starts again with larger masks. Should those run out
  too, the program stops. The proof that new passes don't start forever relies on that check.
- The program can only read what its command line names.

## How it works

First the arguments become a list of files (src/listings.stet). Each file's layout is found
(src/data_files.stet), notes are skipped (src/selections.stet), and the fields are numbered
(src/piles.stet).

Then all values go in one flat hash table (src/value_table.stet), whose buckets are cache lines. It's
divided into 16 regions, so that each core can fill one while the others fill the rest.

- **A short value is inline,** in one to four words, along with a mask of the fields that hold it
  (src/value_keys.stet). A number or a date of up to ten characters takes one word, and text of up to
  26 bytes takes at most four. Past 511 fields, the mask takes a word of its own.
- **A mask lists a value's first few fields.** With more, it points to a full bitmask. Those are
  stored by field, so that an overlap is a count of shared bits (src/field_masks.stet).
- **A longer value takes one word,** with part of its hash and a bookmark to its cell. If that hash
  turns up again, the cell is read back, and the values are stored and compared byte by byte
  (src/long_values.stet). So ids and titles that appear once are never stored. The rest are kept in
  pages, which never grow.
- **Cells are read a column at a time** (src/readers.stet), and a column's recent repeats are dropped
  before they reach the hash table (src/repeats.stet).

One sweep of the hash table counts the overlap of every pair of fields, and another picks out the
example mismatches (src/sweeps.stet). If the hash table outgrows `--memory`, the files are read once
for each of several ranges of hashes, and the counts are added up (src/surveys.stet).

## Working on it

A change has to pass `stet prove --thorough`, and then `stet test --thorough --scripts`.

- Each module's tests are beside it. src/main.tests runs the whole command on a simulated machine, and
  so do the tests in src/scenes, which has a file for each subject.
- The layout is tested on generated files with each separator, whose cells hold the other separators,
  quotes and line breaks. So are the two options that correct it, and that spaces before an opening
  quote change nothing.
- src/surveys.tests compares the links and counts with a plain model's on generated piles, with the
  limits lowered so that memory, bookmarks, rows and batches all run out. For a table, the model pastes
  its files' columns together.
- The scripts in test/ compare the built program with Python's `csv` and sets on 37 files, with and
  without tables, and on 39 with `--match-numbers`. They also take it past the real limits on
  bookmarks, and on values that are in many fields. That last one writes 320 MB.
- `PROGRAM=tmp/fieldlinks slow/memory.py` measures peak memory on piles of long values, and has to be
  run by hand. It takes a few minutes, and writes up to 2 GB at a time.
- `python3 bench/make_pile.py FOLDER` writes the pile that was timed above.
- src/main.counts tells the compiler which branches are usual. After changing a busy loop, renew it
  with `stet build --profile -- tmp/main FOLDER`.
