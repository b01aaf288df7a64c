# Notes

## Open questions
- **Is a receiver's "total value" gross or net?** The spec doesn't say. It's taken as gross: every
  detail counts by its size, whatever its sign, so a reversal never makes room for another payment.
  A part that meets a gross limit meets a net one too, but a split that only netting would allow is
  refused.
- **May a reversal refer to a detail that isn't in the file?** By default that's taken for a mistake
  in the original, which is refused. A layout can allow it.
- **Should there be as few parts as possible?** The spec doesn't ask for that. Parts are filled in
  the original's order, so a cleverer packing might need fewer.

## Rules that must always hold
1. No part is over a limit, with its headers, trailers and filler counted.
2. No payment is lost, sent twice or changed, so the parts' amounts sum exactly to the original's.
3. A detail is in the same part as its addenda and its reversals, and a reversal still refers to the
   same detail after renumbering.
4. Every part's counts, sums and numbers are right, and an original whose own are wrong isn't split.
5. Joining gives back the original byte for byte, or else it fails and writes nothing.
6. A split writes all of its parts or none, and no command overwrites a file.
