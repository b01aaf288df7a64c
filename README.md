# batchsplit

Divides a file of headers, details and trailers so that each part meets a receiver's limits on
records, bytes and total value. It verifies the original, keeps each detail with its addenda and
reversals, repeats the headers, shares out any offsets, rebuilds the counts, sums and numbers, and
writes a manifest from which the original can be rebuilt byte for byte. Records may be fixed-width
or delimited.

## Running it

Build it with `stet release -o out/batchsplit`. Then, with out/ on your PATH:

    batchsplit check examples/payments.csv --layout examples/payments.json
    batchsplit split examples/payments.csv --layout examples/payments.json --out parts --max-records 10 --max-value 2000.00
    batchsplit join parts --out rejoined.csv
    batchsplit split examples/payroll.ach --layout examples/ach.json --out ach --max-bytes 1000 --dry-run
    batchsplit split examples/balanced.ach --layout examples/ach-balanced.json --out balanced --max-value 6000.00
    batchsplit split examples/payroll.ach --layout examples/ach.json --out crlf --max-bytes 1000 --line-ending crlf

`split` needs at least one of `--max-records`, `--max-bytes` and `--max-value`. Headers, trailers,
filler and line endings all count. A part's value is the sum of its amounts, ignoring their signs.
**Copies of offsets count toward all three limits,** with the addenda, headers and trailers that
they bring. So credits of 90 with their offset have a value of 180.

`split --line-ending lf` or `--line-ending crlf` ends every line of every part that way, including
filler and the last line, whichever endings the original has. `--max-bytes` and the bytes that are
printed are those of the converted parts. `join` still gives back the original, with its own endings.
Without the option, each line keeps its ending.

`split` makes the folder, with payments-001.csv and so on, and manifest.json. `join` needs only that
folder. Both refuse an `--out` that exists in any form, even an empty folder, a link or `.`. The
folder above it has to exist. `--dry-run` fails on those as the split does, and writes nothing.

A file is *private* if its mode doesn't let everyone read it, as with 600 or 640. A private
original's parts and manifest are for their owner alone, even while they're being written. So is the
file that `join` writes, if the manifest or any part is private. Other output has the usual
permissions for new files.

| Exit code | Meaning |
|-|-|
| 1 | The original is invalid, or a part or the manifest is damaged |
| 2 | A wrong option or layout, or a file that can't be read |
| 3 | The split is refused. The message names the lines that don't fit, or the part and the field or share that would be negative, or the offset that it would lack |
| 4 | `--out` already exists, or the output couldn't be written |

Output is saved before anything is printed, so a failure to print leaves it whole, though the exit
code isn't 0.

Files are held in memory. An ACH file of a million details (114 MB) takes 4 to 8 seconds and 610 MB.
With offsets, it takes about 9 seconds. Changing every line's ending takes up to 780 MB in all, and
adds about 25 bytes a line to the manifest.

## Describing a file

A layout is JSON. examples/payments.json describes a CSV file with reversals, and examples/ach.json
a fixed-width ACH file, whose addenda may begin 705, 798 or 799. A *field* is a range of columns
such as `"30-39"`, counted in bytes from 1, or in a delimited file the number of a cell, such as
`"4"`. Cells may be in double quotes.

| Key | Meaning |
|-|-|
| `records` | The kinds of record. A line is of the first kind that it matches |
| `delimiter` | The character between cells. Without one, the file is fixed-width |
| `record_length` | The bytes that every line must have, without its ending |
| `decimals` | The amounts' decimal places, 0 by default |
| `decimal_point` | `true` if the point is written. By default it's implied |
| `blocks` | `{"records": 10, "filler": "9"}` makes up the last block of 10 with lines of 9s. `filler` is optional |
| `ids_within` | Where a reversal's detail is: `"file"`, the default, or `"batch"` |
| `outside_reversals` | `true` allows a reversal whose detail isn't there |

Each kind of record has these:

| Key | Meaning |
|-|-|
| `role` | `file_header`, `batch_header`, `detail`, `addendum`, `batch_trailer` or `file_trailer`. Only `detail` is required, but each header and trailer that the layout has, the file must have |
| `name` | Needed if several kinds have one role |
| `match` | The texts that fields must hold, as in `{"1": ["6"], "2-3": ["22", "32"]}`. With none, any line matches |
| `cells` | In a delimited file, how many cells the line must have. An empty last cell counts, and a delimiter in quotes starts none. This plays no part in telling a line's kind |
| `amount` | A detail's amount. It may have a sign before it |
| `id` | The field by which a reversal refers to this detail |
| `reverses` | In a detail or an addendum, the id of the detail that's reversed, or blank. If zeros mean "none" in your file, match those in an earlier kind that has no `reverses` |
| `controls` | The fields that are verified in the original and rebuilt in each part. **Any other field is copied as it is** |

**Without `cells`, a stray delimiter can pass unnoticed.** `Bo,1,200.00` then has 1 in cell 2, and
that's the amount that `--max-value` counts. **Encodings such as Big5 and Shift JIS aren't supported
in delimited files,** since their characters can hold a delimiter's byte.

A control is written as `{"at": "5-10", "holds": "count", "of": ["detail", "addendum"]}`. In `of`,
list names, roles or `"all"`. A total covers the file in a file's header or trailer, the batch in a
batch's, and one detail with its addenda in either of those.

| `holds` | Its value |
|-|-|
| `count` | How many records there are `of` those kinds. Filler isn't counted |
| `sum` | The amounts `of` those kinds, less those of the kinds in `minus` |
| `offset` | In a detail's `amount`: the same sum, `within` the `file` (the default) or its own `batch`. See below |
| `hash` | The last `digits` of the sum of a `field` `of` those kinds. In a fixed-width file, `digits` defaults to the width |
| `blocks` | How many blocks the file has |
| `sequence` | The record's number, from `start` (1), among those `of` some kinds (its own role), `within` the `file` (the default), `batch` or `detail`. If it's also the `id`, reversals are changed to match. Leave this out for numbers that may have gaps, and they'll be kept |
| `same` | A `field` `of` the `file_header`, `batch_header` or `detail` above, as it is after rebuilding |
| `file_number` | In the file header: the original's number in the first part, and the next in each later one. With `"symbols": "ABC"`, it counts through those characters |

Numbers are padded on the left with zeros, or with `"padding": "spaces"`. In a delimited file they
aren't padded unless they have a `width`. `"signed": true` writes a plus sign too.

A sum or an offset in the original may leave out its last zeros, or the point too, and what's left
is padded. So with `"width": 8`, 60.50 may be `000060.5`, but not `00060.5`. One that's unchanged in
a part keeps its text, and a new one has all its decimals.

If the receiver takes no minus sign in a sum, mark it `"never_negative": true`. No other control can
have that. Zero is allowed, but an original with a negative value there is invalid. Details are
divided just as they are without the mark, and if a part would then be negative there, the split is
refused.

### Balanced files

An *offset* is a detail that funds others, such as one debit for all of a batch's credits:

    {"at": "30-39", "holds": "offset", "of": ["credit"], "minus": ["debit"], "within": "batch"}

`at` has to be that kind's `amount`, and neither `of` nor `minus` may take in a kind of offset. In
examples/ach-balanced.json, an entry named `OFFSET` balances its batch: a debit offsets the credits,
and a credit the debits.

An offset may come anywhere among its details. The original is invalid if an offset is wrong or
negative, if two of one kind cover the same batch or file, if a reversal refers to one, or if one or
its addendum reverses something.

A batch or a file needn't have an offset, and then none is added. So a misspelled one can pass as an
ordinary detail, and leave the parts unfunded. To prevent that, mark the control `"required": true`,
as the ACH example does. No other control can have that. Each batch or file, as `within` says, is
then invalid without that offset, if the sum that it would hold is above zero. Details are divided
just as they are without the mark, and if a part would then lack the offset, the split is refused.

A part's *share* is the same sum over just that part's details. Unless that's zero, the part gets a
copy of the offset and its addenda, with the share as its amount. The copy keeps the offset's place,
under its own batch's header, and other controls treat it as a detail with its new amount. Outside
its controls it's unchanged, so in the ACH example every copy has the offset's trace number. If a
finished part's share would be negative, the split is refused, and no other division is tried. An
offset that's zero in the original isn't copied, but goes in one part like any other detail. `join`
gives back each offset once.

## What's proved and what's tested

### Proved

Of every file that passes verification:
- Each line but the filler is read as a record, with all its bytes and the amount in its field.
- Each record has the number of `cells` that its kind gives, if any. Counting them is only tested.
- Its counts, sums, hashes, block counts, sequence numbers and `same` fields are what its records
  call for. The arithmetic is proved against plain definitions, in src/totals.stet.
- No sum that's marked `never_negative` is negative.
- Each offset's amount is the sum of the details that it covers, and isn't negative. The plain
  definitions are in src/funding.stet.
- No batch or file lacks a `required` offset that would hold more than zero.

Of every split that succeeds:
- Every detail and addendum is in exactly one part, once. The exception is an offset that isn't
  zero: each part with a share of it has one copy, with its addenda, and other parts have none.
- Within a part, records keep their order.
- No part's share of an offset is negative, and the shares add up to the offset's amount.
- **No record is changed outside its controls.** A part's bytes are the original's byte-order mark,
  its records' lines with new text in only their control fields, and then nothing but filler
  characters and line endings. A reference to a renumbered id counts as a control. With
  `--line-ending`, those lines have that ending in place of their own, and no other change.
- The parts' amounts, as read from the original but with each copy at its share, sum exactly to the
  original's.
- A detail is under its own batch's header.
- A detail is in the same part as its addenda, and as each reversal that was found to refer to it.
  Finding them is only tested.
- No part has more bytes than `--max-bytes`. The records that a part is built from, with the filler
  and the copies that they call for, are within `--max-records` and `--max-value`.

Of a split that's refused because some lines don't fit in a part by themselves:
- Building a part from just those lines was tried, under the same limits, and failed for the reason
  that's given. That building measures them correctly when it fails is only tested.

Of the commands:
- Parts are saved only after the original has been verified and the parts have been read back (see
  "Checked on every run"). The bytes that are handed over to be saved are the ones that were read
  back, each under its name in the manifest.
- A dry run writes nothing.
- Output is written only in ways that refuse to replace a file or a folder, even an empty one.
- Output is saved as private if, and only if, the original, the manifest or a part that was read is
  private. That the standard library then keeps others out, from the first byte, is only tested.

### Where the proofs stop

The proofs don't say that a good file passes, that a split succeeds when it could, or that any other
reason for a refusal is right. Nor do they say that the program never panics and always finishes.
They trust the compiler, the standard library and the operating system. They also take these five
jobs as the code does them, so a mistake in one would leave every proof true:
- reading a layout, which decides what's a control, which kinds and records it covers, and whether
  it may be negative or missing;
- cutting a file into lines, telling a line's kind, counting its cells and finding a field in it;
- reading the digits of an amount, a limit, a control or a hashed field, which in a copy may be its
  new amount;
- finding the detail that a reversal refers to;
- working out how many lines of filler are due.

What's written *into* a part's controls isn't proved, and that includes a copy's amount. It's
checked on every run instead.

### Checked on every run

Before `split` saves anything, it reads each part's bytes back, and refuses the split if a check
fails. So a mistake in building a part shows as a refusal. This read-back doesn't run the code that
builds a part, though the two share the proved arithmetic, the five jobs and the padding of numbers.

It's proved that no part is saved unless:
- it passes verification, so its counts, sums, hashes, sequence numbers and offsets are right, no
  sum marked `never_negative` is negative, no `required` offset is missing, and each record has its
  `cells`;
- its lines, bytes and value are within the limits on the command line;
- with `--line-ending`, every line has that ending, even the last, and there's no other CR or LF.

The read-back also checks the following. That these checks work is only tested, so **a part's file
number and a reversal's renumbered reference aren't proved to be right:**
- each record has the kind, the amount and the text outside its controls that it had in the
  original, except that a copy of an offset has its own amount, which isn't zero. Without
  `--line-ending`, it has the same ending too;
- each detail and batch trailer is under its own batch's header, each addendum follows its own
  detail, and each reversal refers to the same detail as before;
- each part has the next file number, and the original's byte-order mark, if any. Without
  `--line-ending`, its last line is ended, or not, as the original's is;
- joining the parts by the manifest gives back the original.

`join` checks the SHA-256, the records and the bytes of each part and of its result. It's proved
that it writes nothing unless the result has the digest that the manifest gives, and the result and
each part have the records and bytes that it lists. It also checks that the original's amount and
value are the sums of those listed for the parts, which is only tested. **Amount and value are
checked no further,** since `join` has no layout: if a part's and the original's are edited alike,
it passes.

### Only tested

The five jobs above; how a control is padded; the figures and digests that a split puts in the
manifest; that an offset is refused if it's repeated or has a part in a reversal; where a part ends;
that a good file passes and a split succeeds when it should; and that a kill, a power cut or a
failing disk leaves all of the output at `--out` or none, and a failure to print leaves all of it.

src/any_layout.tests draws layouts and files at random, and compares verifying and splitting with a
slow model. It draws fixed-width and delimited records, filler, hashes, totals in headers, ids
within a batch, addenda that reverse, offsets, and layouts that lack a header or a trailer, and
tests that each turns up. It marks sums `never_negative` and offsets `required`, and converts line
endings too. Other drawn files leave out zeros, or have totals with little room that rise and fall.

src/model.tests has a second model, for one layout, and tries damaged files too.
src/named_details.tests draws ids that collide and are quoted in different ways, to see that no
reversal is parted from a detail whose id it names. src/audit.tests spoils parts to see that the
read-back refuses them. test/large.py checks large splits independently.
