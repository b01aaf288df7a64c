# Notes

## Open questions
- Should a part always end at the first detail that makes a total too wide? Today the search may
  step over a total that's too wide only for a while, so where such a part ends can depend on the
  size of the one before. The saved parts are right either way. Always stopping there would refuse
  some files that split today, so it's left as it is.

## Rules that must always hold
1. No part is over a limit, with its headers, trailers, filler and copies of offsets counted.
2. No payment is lost, sent twice or changed, so the parts' amounts sum exactly to the original's.
   Every detail but an offset is in exactly one part. Only the fields that the layout calls controls
   may differ from the original, a reversal's reference if its detail was renumbered, and a line's
   ending if `--line-ending` is given.
3. A detail is under its own batch's header, and in the same part as its addenda and its reversals.
   A reversal still refers to the same detail after renumbering.
4. Every part's counts, sums and numbers are right, and an original whose own are wrong isn't split.
5. Joining gives back the original byte for byte, or else it fails and writes nothing.
6. A split writes all of its parts or none. Nothing that already exists is replaced, not even an
   empty folder.
7. Splitting or joining never lets other people read a private file's contents.
8. No saved part has a negative value in a sum marked `never_negative`.
9. Every saved part carries exactly its own share of each offset: one copy if that's above zero, and
   none if it's zero. No share is negative, and an offset's shares add up to its amount.
10. With `--line-ending`, every line of every saved part has that ending, and no other.
11. Converting a line changes nothing in it but its ending.
12. No saved part lacks a required offset, or has a line with the wrong number of `cells`.
13. A refusal that says some lines don't fit in a part by themselves is true.

## Other rules
- Value is gross: every detail counts by its size, whatever its sign, so a reversal never makes room
  for another payment.
- Parts are filled in the original's order, and needn't be the fewest.
- Within a part, records keep the original's order. Details that travel together go in the part
  that's being filled when the first of them is reached.
- A split is refused if a detail, with all that travels with it, doesn't fit in a part by itself.
  That includes a lone detail whose total is too wide. There's no search for a mix in which it fits.
- A part is also closed early if a total would be too wide for its columns. If later details bring
  the total back, this rule and the one above may not apply (see the open question).
- A total is never cut short. A negative one is written with a minus sign first. Unless a sum is
  marked `never_negative`, a part's may be negative though the original's isn't, with no warning.
- A split is refused if it runs out of file numbers. The sender has to avoid giving a later file a
  number that a part has used.
- A batch with no details is kept, in one part. A file with no details makes one part.
- A reversal may come before its detail, be in another batch, reverse another reversal or carry its
  detail's own id. Its amount isn't compared with the detail's.
- A reversal of a detail that isn't there is refused, unless the layout allows it. Then it passes
  silently, and so does a mistyped reference, or one to another batch if ids are within a batch.
- If a reversal carries the id of a detail that's outside the file, every other reversal of that id
  travels with it, since there's no telling which of the two is meant.
- Ids are compared without the spaces and a cell's quotes around them, and ids of only digits
  without leading zeros. Two details may share an id, unless a reversal refers to it.
- Quotes hide a delimiter only if the first is the cell's first byte. Between them, two quotes stand
  for one in an id or a text to match. A `same` field has to double its quotes as its source does.
- A reference that's renumbered is padded as the id is. Ids that are renumbered can't be used with
  `outside_reversals`, since another detail could be given the outside number.
- A control in the original has to be padded as the layout says. A sum can't end with its point.
  An amount with too many places is refused, and never rounded.
- A delimited field's `width` is only padding, so the file number after `999` is `1000`.
- The amounts, ignoring their signs, have to add up to less than 2^63 of their smallest unit. So do
  each part's, with its copies.
- A record is one line, ended by LF or CR LF, in any encoding that extends ASCII. In a delimited
  file, no other character may hold the delimiter's byte. An empty line, or a quoted cell that runs
  over a line, is an error. Verifying stops at the first error.
- Without `--line-ending`, each line keeps its ending, and every part lacks its last line ending if
  the original does.
- Every part has a byte-order mark if the original does. A split is refused if a part would begin
  with a line whose own first bytes would be taken for one.
- `--out` is looked at last, so an invalid original or a refused split is reported first. A dry run
  doesn't try to write, so it passes if the disk is full or the folder above `--out` is read-only.
- `join` compares the manifest's amounts and values as numbers, so `120.0` is the sum of `90` and
  `30`. It prints the value as the manifest spells it.
- The manifest holds the original text of each stretch of a line that was changed, so it should be
  kept as private as the parts. If a line's ending was converted, the stretch runs from its first
  changed control to its end.
- Only a file's own mode makes it private, and not its folder's, an access list or the layout's. A
  link counts as what it leads to. A shell's pipe has mode 600, so what comes through one is
  private.
- The folder of a private split is for its owner alone too.
- With offsets, a part ends before the first detail that doesn't fit beside the copies, even if a
  later one would cancel a share and so make room. A file that fits whole is still one part.
- While a part is being filled, a negative share is measured as a copy with a minus sign. A share
  that's too wide for its columns closes the part early, as a total does.
- An offset that's zero in the original takes room only in the one part that it goes in. Any part's
  share of it has to be zero, or else some part's is negative, and the refusal names that one.
- Offsets are verified before other controls, so a wrong one is named, and not a total that it
  spoils.
- A missing required offset is named after any wrong one, and before other controls. If it's the
  file's, the message gives line 1. A part that would lack one is named only if nothing else stops
  the details from being divided.
- An offset can't reverse even a detail that's outside the file.
- A hash may take in an offset's amount, though no other control. A split is refused if a copy would
  then have more than digits in the hashed field, such as a decimal point.
- In examples/ach.json, 55 is the only transaction code that ends in 5. A 798 or 799 addendum is
  counted in the trailers, but takes no place in the numbering of its detail's 705 addenda.
- examples/ach-balanced.json takes only the transaction codes of checking, savings, general ledger
  and loan accounts. An offset's name has to be exactly `OFFSET`, with spaces after it.
