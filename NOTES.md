# Notes

## Rules that must always hold
1. No part is over a limit, with its headers, trailers, filler and copies of offsets counted.
2. No payment is lost, sent twice or changed, so the parts' amounts sum exactly to the original's.
   Every detail but an offset is in exactly one part. A line may differ from the original only in
   its controls, in a reference to a detail that was renumbered, and in its ending if
   `--line-ending` is given. Then every line of every part has that ending, and no other.
3. A detail is under its own batch's header, and in the same part as its addenda and its reversals.
   A reversal still refers to the same detail after renumbering.
4. Every saved part is valid, and an original that's invalid isn't split. So a part's counts, sums
   and numbers are right, no sum marked `never_negative` is negative, no required offset is missing,
   and no line has the wrong number of `cells`.
5. Every saved part carries exactly its own share of each offset: one copy if that's above zero, and
   none if it's zero. No share is negative, and an offset's shares add up to its amount.
6. A refusal that says some lines don't fit in a part by themselves is true.
7. Joining gives back the original byte for byte, or else it fails and writes nothing.
8. A split writes all of its parts or none. Nothing that already exists is replaced, not even an
   empty folder.
9. Splitting or joining never lets other people read a private file's contents.

## Other rules

### Where a part ends
- A file that fits whole is one part, and so is a file with no details. Otherwise parts are filled
  in the original's order, and needn't be the fewest. Details that travel together go in the part
  that's being filled when the first of them is reached. A batch with no details goes in one part.
- A part ends before the first detail that would take it over a limit, or make a total or a share
  too wide for its columns, even if a later detail would cancel a share and so make room. Meanwhile
  a negative share is measured as a copy with a minus sign.
- If that detail, with all that travels with it, doesn't fit in a part by itself, the split is
  refused. There's no search for a mix in which it fits.
- The exception to both is a total that's too wide only for a while, because later details bring it
  back. The search may step over that, so where such a part ends can depend on the size of the one
  before. Some files can be split only because it does.

### Reading a file
- A record is one line, ended by LF or CR LF, in any encoding that extends ASCII. An empty line, or
  a quoted cell that runs over a line, is an error.
- Quotes hide a delimiter only if the first is the cell's first byte. Between them, two quotes stand
  for one in an id or a text to match. A `same` field has to double its quotes as its source does.
- A control in the original has to be padded as the layout says. A sum can't end with its point.
  An amount with too many places is refused, and never rounded.
- The amounts, ignoring their signs, have to add up to less than 2^63 of their smallest unit. So do
  each part's, with its copies.
- Verifying stops at the first error. A wrong offset is named before a missing one, and both before
  a total that they spoil. If the file's own offset is missing, the message gives line 1.

### Reversals
- A reversal may come before its detail, be in another batch, reverse another reversal or carry its
  detail's own id. Its amount isn't compared with the detail's.
- Ids are compared without the spaces and a cell's quotes around them, and ids of only digits
  without leading zeros. Two details may share an id, unless a reversal refers to it.
- With `outside_reversals`, a mistyped reference passes silently, and so does one to another batch
  if ids are within a batch. If a reversal carries the id of a detail that's outside the file, every
  other reversal of that id travels with it, since there's no telling which of the two is meant. An
  offset can't reverse even such a detail.
- A reference that's renumbered is padded as the id is. Ids that are renumbered can't be used with
  `outside_reversals`, since another detail could be given the outside number.

### Writing a part
- A total is never cut short. A negative one is written with a minus sign first. Unless a sum is
  marked `never_negative`, a part's may be negative though the original's isn't, with no warning.
- A delimited field's `width` is only padding, so the file number after `999` is `1000`. A split is
  refused if it runs out of file numbers. The sender has to avoid giving a later file a number that
  a part has used.
- A split is refused if a part would begin with a line whose own first bytes would be taken for a
  byte-order mark.
- Any part's share of an offset that's zero in the original has to be zero too. Otherwise some
  part's is negative, and the refusal names that one.
- A part that would lack a required offset is named only if nothing else stops the details from
  being divided.
- A hash may take in an offset's amount, though no other control. A split is refused if a copy would
  then have more than digits in the hashed field, such as a decimal point.

### Saving and joining
- `--out` is looked at last, so an invalid original or a refused split is reported first. A dry run
  doesn't try to write, so it passes if the disk is full or the folder above `--out` is read-only.
- Only a file's own mode makes it private, and not its folder's, an access list or the layout's. A
  link counts as what it leads to. A shell's pipe has mode 600, so what comes through one is
  private. The folder of a private split is for its owner alone too.
- The manifest holds the original text of each stretch of a line that was changed, so it should be
  kept as private as the parts. If a line's ending was converted, the stretch runs from its first
  changed control to its end.
- `join` compares the manifest's amounts and values as numbers, so `120.0` is the sum of `90` and
  `30`. It prints the value as the manifest spells it.

### The ACH examples
- In examples/ach.json, 55 is the only transaction code that ends in 5. A 798 or 799 addendum is
  counted in the trailers, but takes no place in the numbering of its detail's 705 addenda.
- examples/ach-balanced.json takes only the transaction codes of checking, savings, general ledger
  and loan accounts. An offset's name has to be exactly `OFFSET`, with spaces after it.
