# batchsplit

A bank or another receiver may reject an upload that has too many records, too many bytes or too
large a total value. batchsplit divides such a file into parts that are each within those limits.
It works on fixed-width or delimited files of headers, details and trailers, such as ACH or CSV
payment files, which you describe in a layout.

It verifies the original first. It keeps each detail with its addenda and reversals, repeats the
headers, shares out any offsets, and rebuilds each part's counts, sums and numbers. It also writes a
manifest, from which the original can be rebuilt byte for byte.

## An example

Build the program with `stet release -o out/batchsplit`, and put out/ on your PATH. Then run these
commands in this folder. First, check a file against its layout:

    $ batchsplit check examples/payments.csv --layout examples/payments.json
    examples/payments.csv: 13 records, 265 bytes, value 3996.24

Split it for a receiver that takes at most 10 records:

    $ batchsplit split examples/payments.csv --layout examples/payments.json --out parts --max-records 10
    payments-001.csv: 10 records, 204 bytes, value 3101.00
    payments-002.csv: 9 records, 169 bytes, value 895.24

Each part is a valid file, with its own numbers and totals. The reversal of Bo Lee's payment is in
the first, since that payment is:

    $ cat parts/payments-001.csv
    FILE,Acme Ltd,2027-01-06,41
    BATCH,1,Wages
    PAY,1,Ann,1200.00
    PAY,2,"Lee, Bo",950.50
    NOTE,2,Includes overtime
    TOTAL,1,2,2150.50
    BATCH,2,Suppliers
    REV,3,"Lee, Bo",950.50,2
    TOTAL,2,1,-950.50
    END,2,10,1200.00

Join the parts again. `cmp` prints nothing, because the result is the same as the original:

    $ batchsplit join parts --out rejoined.csv
    rejoined.csv: 13 records, 265 bytes, value 3996.24
    $ cmp rejoined.csv examples/payments.csv

There are two ACH files to try as well. The layout of examples/payroll.ach is examples/ach.json, and
that of examples/balanced.ach, which has offsets, is examples/ach-balanced.json.

## Options and limits

`split` needs at least one of `--max-records`, `--max-bytes` and `--max-value`. Headers, trailers,
filler and line endings all count. A part's value is the sum of its amounts, ignoring their signs.
**Copies of offsets count toward all three limits,** with the addenda, headers and trailers that
they bring. So credits of 90 with their offset have a value of 180.

`split --line-ending lf` or `--line-ending crlf` ends every line of every part that way, including
filler and the last line, whichever endings the original has. `--max-bytes` and the bytes that are
printed are those of the converted parts. `join` still gives back the original, with its own
endings. Without the option, each line keeps its ending, filler takes that of its part's first line,
and every part lacks its last line ending if the original does. Every part has a byte-order mark if
the original does.

`split` makes the folder, with payments-001.csv and so on, and manifest.json. `join` needs only that
folder. Both refuse an `--out` that exists in any form, even an empty folder, a link or `.`. The
folder above it has to exist. `--dry-run` lists the parts and writes nothing, but fails on those
as the split does.

A file is *private* if its mode doesn't let everyone read it, as with 600 or 640. A private
original's parts and manifest are for their owner alone, even while they're being written. So is the
file that `join` writes, if the manifest or any part is private. Other output has the usual
permissions for new files.

| Exit code | Meaning |
|-|-|
| 1 | The original is invalid, or a part or the manifest is damaged |
| 2 | A wrong option or layout, or a file that can't be read |
| 3 | The split is refused. The message names the lines that don't fit, or the part and the field or share that would be negative, or the offset that it would lack |
| 4 | `--out` already exists, or the output couldn't be written |

Output is saved before anything is printed, so a failure to print leaves it whole, though the exit
code isn't 0.

Files are held in memory. An ACH file of a million details (114 MB) takes 4 to 8 seconds and 610 MB.
With offsets, it takes about 9 seconds. Changing every line's ending takes up to 780 MB in all, and
adds about 25 bytes a line to the manifest.

## Describing a file

A layout is JSON. examples/payments.json describes a CSV file with reversals, and examples/ach.json
a fixed-width ACH file, whose addenda may begin 705, 798 or 799. A *field* is a range of columns
such as `"30-39"`, counted in bytes from 1, or in a delimited file the number of a cell, such as
`"4"`. Cells may be in double quotes.

| Key | Meaning |
|-|-|
| `records` | The kinds of record. A line is of the first kind that it matches |
| `delimiter` | The character between cells. Without one, the file is fixed-width |
| `record_length` | The bytes that every line must have, without its ending |
| `decimals` | The amounts' decimal places, 0 by default |
| `decimal_point` | `true` if the point is written. By default it's implied |
| `blocks` | `{"records": 10, "filler": "9"}` makes up the last block of 10 with lines of 9s. `filler` is optional |
| `ids_within` | Where a reversal's detail is: `"file"`, the default, or `"batch"` |
| `outside_reversals` | `true` allows a reversal whose detail isn't there |

Each kind of record has these:

| Key | Meaning |
|-|-|
| `role` | `file_header`, `batch_header`, `detail`, `addendum`, `batch_trailer` or `file_trailer`. Only `detail` is required, but each header and trailer that the layout has, the file must have |
| `name` | Needed if several kinds have one role |
| `match` | The texts that fields must hold, as in `{"1": ["6"], "2-3": ["22", "32"]}`. With none, any line matches |
| `cells` | In a delimited file, how many cells the line must have. An empty last cell counts, and a delimiter in quotes starts none. This plays no part in telling a line's kind |
| `amount` | A detail's amount. It may have a sign before it |
| `id` | The field by which a reversal refers to this detail |
| `reverses` | In a detail or an addendum, the id of the detail that's reversed, or blank. If zeros mean "none" in your file, match those in an earlier kind that has no `reverses` |
| `controls` | The fields that are verified in the original and rebuilt in each part. **Any other field is kept as it is** |

**Without `cells`, a stray delimiter can pass unnoticed.** `Bo,1,200.00` then has 1 in cell 2, and
that's the amount that `--max-value` counts. **Encodings such as Big5 and Shift JIS aren't supported
in delimited files,** since their characters can hold a delimiter's byte.

A control is written as `{"at": "5-10", "holds": "count", "of": ["detail", "addendum"]}`. In `of`,
list names, roles or `"all"`. A total covers the file in a file's header or trailer, the batch in a
batch's, and one detail with its addenda in either of those.

| `holds` | Its value |
|-|-|
| `count` | How many records there are `of` those kinds. Filler isn't counted |
| `sum` | The amounts `of` those kinds, less those of the kinds in `minus` |
| `offset` | In a detail's `amount`: the same sum, `within` the `file` (the default) or its own `batch`. See below |
| `hash` | The last `digits` of the sum of a `field` `of` those kinds. In a fixed-width file, `digits` defaults to the width |
| `blocks` | How many blocks the file has |
| `sequence` | The record's number, from `start` (1), among those `of` some kinds (its own role), `within` the `file` (the default), `batch` or `detail`. If it's also the `id`, reversals are changed to match. Leave this out for numbers that may have gaps, and they'll be kept |
| `same` | A `field` `of` the `file_header`, `batch_header` or `detail` above, as it is after rebuilding |
| `file_number` | In the file header: the original's number in the first part, and the next in each later one. With `"symbols": "ABC"`, it counts through those characters |

Numbers are padded on the left with zeros, or with `"padding": "spaces"`. In a delimited file they
aren't padded unless they have a `width`. `"signed": true` writes a plus sign too.

A sum or an offset in the original may leave out its last zeros, or the point too, and what's left
is padded. So with `"width": 8`, 60.50 may be `000060.5`, but not `00060.5`. One that's unchanged in
a part keeps its text, and a new one has all its decimals.

If the receiver takes no minus sign in a sum, mark it `"never_negative": true`. No other control can
have that. Zero is allowed, but an original with a negative value there is invalid. Details are
divided just as they are without the mark, and if a part would then be negative there, the split is
refused.

### Balanced files

An *offset* is a detail that funds others, such as one debit for all of a batch's credits:

    {"at": "30-39", "holds": "offset", "of": ["credit"], "minus": ["debit"], "within": "batch"}

`at` has to be that kind's `amount`, and neither `of` nor `minus` may take in a kind of offset. In
examples/ach-balanced.json, an entry named `OFFSET` balances its batch: a debit offsets the credits,
and a credit the debits.

An offset may come anywhere among its details. The original is invalid if an offset is wrong or
negative, if two of one kind cover the same batch or file, if a reversal refers to one, or if one or
its addendum reverses something.

A batch or a file needn't have an offset, and then none is added. So a misspelled one can pass as an
ordinary detail, and leave the parts unfunded. To prevent that, mark the control `"required": true`,
as the ACH example does. No other control can have that. Each batch or file, as `within` says, is
then invalid without that offset, if the sum that it would hold is above zero. Details are divided
just as they are without the mark, and if a part would then lack the offset, the split is refused.

A part's *share* is the same sum over just that part's details. Unless that's zero, the part gets a
copy of the offset and its addenda, with the share as its amount. The copy keeps the offset's place,
under its own batch's header, and other controls treat it as a detail with its new amount. Outside
its controls it's unchanged, so in the ACH example every copy has the offset's trace number. If a
finished part's share would be negative, the split is refused, and no other division is tried. An
offset that's zero in the original isn't copied, but goes in one part like any other detail. `join`
gives back each offset once.

## What you can rely on

Each promise is of one of three kinds. It's *proved* for every input, or the program *checks it on
every run* and saves nothing if it doesn't hold, or it's *only tested*. All three take the layout as
the program reads it, and rest on the five jobs that are listed first under "Only tested".

### Proved

If a file passes verification:
- Every line but the filler was read, with its amount, and has the `cells` that its kind gives.
- Its counts, sums, hashes, block counts, sequence numbers and `same` fields are right, and no sum
  that's marked `never_negative` is negative.
- Each offset is the sum of the details that it covers, and isn't negative. No `required` offset
  that would hold more than zero is missing.

If a split succeeds:
- **No payment is lost or sent twice.** Every detail and addendum is in exactly one part, except
  that an offset that isn't zero has one copy, with its addenda, in just the parts that have a share
  of it. No share is negative, and the shares add up to the offset.
- **The parts' amounts sum exactly to the original's,** with each copy counted at its share.
- **No record is changed outside its controls,** but for the ending that `--line-ending` asks for. A
  reference to a renumbered id counts as a control. Nothing is added but filler and line endings.
- Records keep their order within a part. A detail is under its own batch's header, and in the same
  part as its addenda and each reversal that was found to refer to it.

Of the commands:
- If a split is refused because some lines don't fit by themselves, then building a part from just
  those lines failed, under the same limits and for the reason that's given.
- A dry run writes nothing. Other output is written only in ways that refuse to replace a file or a
  folder.
- Output is saved as private if, and only if, the original, the manifest or a part that was read is
  private.

### Checked on every run

What's written *into* a part's controls isn't proved, and that includes a copy's amount. So `split`
verifies the original, builds the parts, and then reads each one's bytes back. A mistake in building
a part shows as a refusal. It's proved that the parts that are saved are the bytes that were read
back, under their names in the manifest, and that:
- **each is within `--max-records`, `--max-bytes` and `--max-value`;**
- **each passes verification,** so its counts, sums, sequence numbers and offsets are right;
- with `--line-ending`, every line has that ending, and there's no other CR or LF.

It's proved too that `join` writes nothing unless its result has the SHA-256 that the manifest
gives, and the result and each part have the records and bytes that it lists.

### Only tested

**The proofs take these five jobs as the code does them,** and so does the read-back. A mistake in
one would leave every proof true:
1. Reading a layout, which decides what's a control, what it covers, and whether it may be negative
   or missing.
2. Cutting a file into lines, telling a line's kind, counting its cells and finding a field.
3. Reading the digits of an amount, a limit, a control or a hashed field.
4. Finding the detail that a reversal refers to.
5. Working out how many lines of filler are due.

These checks are made on every run, but it isn't proved that they work:
- **Each part has the next file number, and each renumbered reversal refers to the same detail.**
- Each record that's read back has the kind, the amount, the ending and the other text that it
  should, and is under its own header or detail. Each part begins and ends as the original does.
- The parts join by their manifest to make the original.
- `join` refuses a part whose SHA-256 has changed, or a manifest in which the original's amount and
  value aren't the sums of the parts'. **It checks those two no further,** since it has no layout.
  If a part's and the original's are edited alike, they pass.

Nor is any of this proved:
- That a good file passes, that a split succeeds when it could, or where a part ends.
- That a refusal's figures are right, or its reason, beyond what's said above.
- That an offset is refused if it's repeated or has a part in a reversal.
- That a control is padded correctly. Building and reading back use the same code for that.
- That the figures and digests that a split puts in the manifest are right.
- That the standard library keeps others out of private output, from its first byte.
- That a kill, a power cut or a failing disk leaves all of the output at `--out` or none, and that a
  failure to print leaves all of it.
- That the program never panics, and always finishes.

The proofs also trust the compiler, the standard library and the operating system.

### Running the proofs and tests

Run `stet prove`, and then `stet test --scripts`. The tests compare the program with slow models, on
layouts and files that are drawn at random (src/any_layout.tests and src/model.tests). They also
spoil parts to see that the read-back refuses them (src/audit.tests), run the commands on a disk
that fails (src/main_saving.tests), and check large splits independently (test/large.py).
