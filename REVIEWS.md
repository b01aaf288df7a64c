# Reviews

## 2027-01-07, at ec1b9cb

Two bugs, both in files with offsets. Neither loses money or saves a wrong part.

Tried, with the built program: drawn balanced files at each `--max-bytes` from 30 up, against a
separate model of where a part ends; 300 splits and joins with mixed endings, a byte-order mark and
`--line-ending`; 6 million details with a 253 MB manifest, 300,000 batches, 50,000 parts and chains
of 50,000 reversals; odd file names and option values; links and pipes; a file cut short, a file
twice over and a part split again; three splits racing for one `--out`; and a kill while saving,
then a retry. A full disk and a power cut weren't tried.

### Bug 1: a split that fits is refused, with a false reason

The layout:

    {"delimiter": ",", "records": [
      {"name": "credit", "role": "detail", "match": {"1": ["C"]}, "amount": "2"},
      {"name": "debit", "role": "detail", "match": {"1": ["D"]}, "amount": "2"},
      {"name": "offset", "role": "detail", "match": {"1": ["O"]}, "amount": "2",
       "controls": [{"at": "2", "holds": "offset", "of": ["credit"], "minus": ["debit"]}]},
      {"role": "file_trailer", "match": {"1": ["T"]},
       "controls": [{"at": "2", "holds": "sum", "of": ["credit"]},
                    {"at": "3", "holds": "sum", "of": ["debit", "offset"]}]}]}

The input:

    printf 'C,10\nC,100\nC,500\nD,100\nC,1000\nC,20\nO,1530\nT,1630,1630\n' > m.csv
    batchsplit split m.csv --layout layout.json --out parts --max-bytes 34

**The right answer** is three parts, of 33, 31 and 18 bytes: `C,10 C,100 C,500 O,610 T,610,610`,
`D,100 C,1000 O,900 T,1000,1000` and `C,20 O,20 T,20,20`. NOTES.md says that a part ends before the
first detail that doesn't fit beside the copies. Every detail fits by itself, and none of these
shares is negative. The program makes just these parts with the tighter `--max-bytes 33`.

**The program** exits 3 at 34 and at 35, with `a part with only line 4 would have 36 bytes, and the
limit is 34`. That's untrue: line 4 alone, with its copy and trailer, takes 19 bytes.

Other drawn files were wrongly refused too, with trailers that hold one sum of all details, or a
hash of the amounts. All were delimited, with an offset that has a `minus`.

### Bug 2: minutes to split a balanced file whose trailer has a net total

The trailer holds the credits less the debits and the offset. That's zero in the original and in
every part, and its field is as wide as a detail's amount.

    {"records": [
      {"name": "credit", "role": "detail", "match": {"1": ["C"]}, "amount": "2-9"},
      {"name": "debit", "role": "detail", "match": {"1": ["D"]}, "amount": "2-9"},
      {"name": "offset", "role": "detail", "match": {"1": ["O"]}, "amount": "2-13",
       "controls": [{"at": "2-13", "holds": "offset", "of": ["credit"], "minus": ["debit"]}]},
      {"role": "file_trailer", "match": {"1": ["T"]},
       "controls": [{"at": "2-9", "holds": "sum", "of": ["credit"], "minus": ["debit", "offset"]}]}]}

The input has 480,000 details, in 4.8 MB:

    { yes C00200000 | head -200000; yes D00050000 | head -160000; yes C00200000 | head -120000
      echo O056000000000; echo T00000000; } > slow.dat
    batchsplit split slow.dat --layout layout.json --out parts --max-records 400000 --dry-run

**The right answer** is two parts, in seconds. README.md gives 9 seconds for a million details with
offsets, and this file takes 1.5 s if the trailer's field has 12 columns.

**The program** gives the right parts after 196 s. A quarter of the file and of the limit takes
9.5 s, or 245 s if the field has 6 columns.

### For the owner to decide

README.md or NOTES.md allows each of these, but each could hurt a user. All were seen, with exit 0
and no warning.

- **A reversal with a mistyped reference is parted from its detail,** if the layout has
  `outside_reversals`. `R,a17,50` went in part 2, and `P,A17,50` in part 1. Should `split` say how
  many references it didn't find?
- **File numbers can be used twice.** A file numbered A makes parts A and B, so the sender's next
  file, B, repeats one. So does splitting part A again. `split` doesn't print the numbers it used.
- **A file that's private only by its folder gets public parts.** An original of mode 644, in a
  folder of mode 700, gave parts of mode 644 in a folder of mode 755 elsewhere.
- **A part's total can be negative** though the original's isn't, unless it's marked
  `never_negative`. Payments of 500.00 and -100.00 gave a part with `TOTAL,1,1,-100.00`.
- **Copies of an ACH offset share a trace number,** with different amounts. A bank that looks for
  repeats across files might refuse one.
- **`join` prints a value that it hasn't measured.** With a part's and the original's both lowered
  by 3000.00 in the manifest, it printed 996.24 for a file worth 3996.24. The file itself was right.

### Smaller things, which aren't documented

- A split that's stopped while saving, even by SIGTERM, leaves the parts so far in a hidden
  `.partial-tree-of-NAME` beside `--out`, for its owner alone. A retry with that `--out` clears it.
- An original with a tab or a line break in its name, or a name of 253 bytes, passes `--dry-run`, but
  the split can't save it. The message blames `--out`.
- `join` refuses a part that's a symbolic link, with exit 2.
- If a limit is given twice, the last one counts, even if it's the looser.
