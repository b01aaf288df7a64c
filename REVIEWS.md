# Reviews

## 2027-01-07, at ec1b9cb

Two bugs, both in files with offsets. Neither loses money or saves a wrong part.

Tried, with the built program: drawn balanced files at each `--max-bytes` from 30 up, against a
separate model of where a part ends; 300 splits and joins with mixed endings, a byte-order mark and
`--line-ending`; 6 million details with a 253 MB manifest, 300,000 batches, 50,000 parts and chains
of 50,000 reversals; odd file names and option values; links and pipes; a file cut short, a file
twice over and a part split again; three splits racing for one `--out`; and a kill while saving,
then a retry. A full disk and a power cut weren't tried.

### Bug 1: a split that fits is refused, with a false reason

The layout:

    {"delimiter": ",", "records": [
      {"name": "credit", "role": "detail", "match": {"1": ["C"]}, "amount": "2"},
      {"name": "debit", "role": "detail", "match": {"1": ["D"]}, "amount": "2"},
      {"name": "offset", "role": "detail", "match": {"1": ["O"]}, "amount": "2",
       "controls": [{"at": "2", "holds": "offset", "of": ["credit"], "minus": ["debit"]}]},
      {"role": "file_trailer", "match": {"1": ["T"]},
       "controls": [{"at": "2", "holds": "sum", "of": ["credit"]},
                    {"at": "3", "holds": "sum", "of": ["debit", "offset"]}]}]}

The input:

    printf 'C,10\nC,100\nC,500\nD,100\nC,1000\nC,20\nO,1530\nT,1630,1630\n' > m.csv
    batchsplit split m.csv --layout layout.json --out parts --max-bytes 34

**The right answer** is three parts, of 33, 31 and 18 bytes: `C,10 C,100 C,500 O,610 T,610,610`,
`D,100 C,1000 O,900 T,1000,1000` and `C,20 O,20 T,20,20`. NOTES.md says that a part ends before the
first detail that doesn't fit beside the copies. Every detail fits by itself, and none of these
shares is negative. The program makes just these parts with the tighter `--max-bytes 33`.

**The program** exits 3 at 34 and at 35, with `a part with only line 4 would have 36 bytes, and the
limit is 34`. That's untrue: line 4 alone, with its copy and trailer, takes 19 bytes.

Other drawn files were wrongly refused too, with trailers that hold one sum of all details, or a
hash of the amounts. All were delimited, with an offset that has a `minus`.

### Bug 2: minutes to split a balanced file whose trailer has a net total

The trailer holds the credits less the debits and the offset. That's zero in the original and in
every part, and its field is as wide as a detail's amount.

    {"records": [
      {"name": "credit", "role": "detail", "match": {"1": ["C"]}, "amount": "2-9"},
      {"name": "debit", "role": "detail", "match": {"1": ["D"]}, "amount": "2-9"},
      {"name": "offset", "role": "detail", "match": {"1": ["O"]}, "amount": "2-13",
       "controls": [{"at": "2-13", "holds": "offset", "of": ["credit"], "minus": ["debit"]}]},
      {"role": "file_trailer", "match": {"1": ["T"]},
       "controls": [{"at": "2-9", "holds": "sum", "of": ["credit"], "minus": ["debit", "offset"]}]}]}

The input has 480,000 details, in 4.8 MB:

    { yes C00200000 | head -200000; yes D00050000 | head -160000; yes C00200000 | head -120000
      echo O056000000000; echo T00000000; } > slow.dat
    batchsplit split slow.dat --layout layout.json --out parts --max-records 400000 --dry-run

**The right answer** is two parts, in seconds. README.md gives 9 seconds for a million details with
offsets, and this file takes 1.5 s if the trailer's field has 12 columns.

**The program** gives the right parts after 196 s. A quarter of the file and of the limit takes
9.5 s, or 245 s if the field has 6 columns.

### For the owner to decide

README.md or NOTES.md allows each of these, but each could hurt a user. All were seen, with exit 0
and no warning.

- **A reversal with a mistyped reference is parted from its detail,** if the layout has
  `outside_reversals`. `R,a17,50` went in part 2, and `P,A17,50` in part 1. Should `split` say how
  many references it didn't find?
- **File numbers can be used twice.** A file numbered A makes parts A and B, so the sender's next
  file, B, repeats one. So does splitting part A again. `split` doesn't print the numbers it used.
- **A file that's private only by its folder gets public parts.** An original of mode 644, in a
  folder of mode 700, gave parts of mode 644 in a folder of mode 755 elsewhere.
- **A part's total can be negative** though the original's isn't, unless it's marked
  `never_negative`. Payments of 500.00 and -100.00 gave a part with `TOTAL,1,1,-100.00`.
- **Copies of an ACH offset share a trace number,** with different amounts. A bank that looks for
  repeats across files might refuse one.
- **`join` prints a value that it hasn't measured.** With a part's and the original's both lowered
  by 3000.00 in the manifest, it printed 996.24 for a file worth 3996.24. The file itself was right.

### Smaller things, which aren't documented

- A split that's stopped while saving, even by SIGTERM, leaves the parts so far in a hidden
  `.partial-tree-of-NAME` beside `--out`, for its owner alone. A retry with that `--out` clears it.
- An original with a tab or a line break in its name, or a name of 253 bytes, passes `--dry-run`, but
  the split can't save it. The message blames `--out`.
- `join` refuses a part that's a symbolic link, with exit 2.
- If a limit is given twice, the last one counts, even if it's the looser.

## 2027-01-07, second review, at 73d1cad

One new bug, which refuses a good file. It loses no money and saves no wrong part. The code hasn't
changed since the review above, so its two bugs are still open.

Tried, with the built program, where that review didn't look:
- About 6,000 drawn layouts, with renumbered ids and references, addenda that reverse, chains of
  `same` fields, totals in any record, quoted controls, and each kind of padding. Each saved part was
  byte for byte what a separate model wrote, and each join gave back the original.
- 28,000 more splits under all three limits at once, against a model of where a part ends. None was
  wrongly refused. Three passed though the model refused them, all fixed-width and without copies.
- A full disk and I/O errors, injected by strace into each open, read, write, sync, rename and close
  of a split and a join, in 142 runs. `--out` was always whole or absent, and whole after exit 0.
- Nearly 1,000 spoiled manifests, with huge numbers, paths out of the folder and terminal escapes.
- Layouts with repeated and misspelled keys, each ASCII symbol in a file's name, and three umasks.
- Splitting and joining 2.3 GB, checking 4.4 GB, and dry runs with 400,000 parts, 300,000 reversals
  of one id, and very uneven groups and amounts. The slowest took 45 s.

A power cut and a network file system weren't tried.

### Bug 3: a padded sum can't leave out its last zeros

    {"decimals": 2, "decimal_point": true, "records": [
      {"role": "detail", "match": {"1": ["P"]}, "amount": "2-9"},
      {"role": "file_trailer", "match": {"1": ["T"]},
       "controls": [{"at": "2-9", "holds": "sum", "of": ["detail"], "padding": "spaces"}]}]}

The input:

    printf 'P    10.5\nP      20\nP      30\nT    60.5\n' > short.dat
    batchsplit check short.dat --layout layout.json

**The right answer** is that the file passes, with a value of 60.50. NOTES.md says: "A control in the
original has to be padded as the layout says. A sum may leave out zeros after its decimal point."
This sum is right, and is padded with spaces to its 8 columns.

**The program** exits 1, with `line 4: field 2-9 is "    60.5", but should be "   60.50"`. It refuses
`T      50` as the sum of 20 and 30 too.

In a delimited file with `"width": 8`, both halves of the rule go wrong. `T,000060.5` is padded to 8
and is refused, while `T,00060.5` has only 7 characters and passes.

### For the owner to decide

README.md or NOTES.md allows each of these, but each could hurt a user. All were seen, with exit 0
and no warning.

- **A balanced ACH file whose offset is named `Offset` gives unbalanced parts.** With that change to
  examples/balanced.ach, examples/ach-balanced.json and `--max-value 6000.00`, part 1 had credits of
  4690.50 and no debit, and part 2 had debits of 5640.50 and no credit. Should a layout be able to
  say that every batch must have an offset?
- **A stray delimiter can hide an amount from `--max-value`,** if the layout has no sum to catch it.
  With the amount in cell 2, `Ann,900.00` and `Bo,1,200.00` made one part under `--max-value 1500`,
  with a printed value of 901.00. Should a layout be able to say how many cells a record has?
- **So can a name in Big5 or Shift JIS, if the delimiter is `|`,** since that byte can be the second
  half of a character. With the amount in cell 3, `工會|1|900` and `工會|2|900` in Big5 made one part
  under `--max-value 1000`, with a printed value of 3. NOTES.md allows "any encoding that extends
  ASCII". If that's meant to take in these encodings, this is a bug. If not, it should say so.
- **A reversal whose reference is blank is parted from its detail,** even without
  `outside_reversals`. With the last cell of `REV` emptied in examples/payments.csv, and
  `--max-records 10`, the payment went in part 1 and its reversal in part 2.

### Smaller things, which aren't documented

- Filler takes the ending of a part's first line, and doesn't keep its own. examples/payroll.ach with
  CR LF on its records and LF on its filler has 1,915 bytes. As one part it has 1,920, so
  `--max-bytes 1915` splits it in two.
- A fixed-width sum that fills its columns without its decimals, such as `T30000000` in bug 3's
  layout, passes `check`. But a part's new sum is written with them, so the split is refused.
- If the last sync of a split fails, it exits 4 with `it may or may not have been done`, though all
  of the parts are at `--out`. It says the same after an earlier sync fails, when none of them is.
