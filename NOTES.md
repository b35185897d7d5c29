# Notes

## Open questions
- **Do required properties count toward the 32 different items?** Taken as yes, since they're
  requested "as if added to the end of `properties`". They don't count toward the 12.
- **How long may `include` and `exclude` be?** The ticket gives no limit, and the server's 64 KiB
  for a body would hold under 1,000 ids. These two routes take 8 MiB, which can name every file of
  a full library.

## Rules that must always hold
1. I download exactly the bytes that were uploaded, even after a crash.
2. The symmetry, distance from the diagonal and blocks that I'm told are those of my matrix.
3. Two matrices are called duplicates only when a renumbering has been found and checked entry by
   entry.
4. A renumbered copy is never missed: it's at least a possible match.
5. A set, saved or not, never exceeds my budget.
6. A set, saved or not, names exactly the items that I asked for and none of its files covers.
7. A set has every file that I included, and none that I ruled out.
8. Until it's replaced or deleted, a saved set stays the same, and all its files can be downloaded,
   whatever is uploaded or deleted, even at the same moment or across a crash.

## Other rules
- Rows and columns may be renumbered separately, so rectangular matrices can be duplicates too. A
  transpose isn't a renumbering.
- Only uncompressed files are read. One that gives a position twice is refused, since readers
  disagree on whether to add the values.
- Values are read as 64-bit floats, and compared with no tolerance. A NaN equals a NaN.
- An `integer` file with a value beyond ±2^53 is refused, since rounding could fake a duplicate.
- An explicit zero stays in the file, but isn't an entry of the matrix.
- A `pattern` file's entries are ones, so it can be a duplicate of a file that spells them out.
  In a skew-symmetric one, their mirror images are -1.
- A symmetric, skew-symmetric or Hermitian file may list an entry on either side of the diagonal.
  Its diagonal has to agree with its symmetry.
- Bytes that are uploaded again keep their first name and uploader. Names needn't be unique.
- A comparison that fails, as for lack of memory, stays `pending` and is tried until it works.
- A file is refused with 409 if 200 with its fingerprint are stored, even if it's no duplicate.
- All maintainers share one library. Any of them may replace or delete any set, and delete any file
  that no set has. A file's matches go with it.
- Files that share a fingerprint are selected together only if they're included or to cover items,
  and never for variety.
- How unlike two files are is the number of properties that only one has. Ties go to the smaller.
- A property that's both required and forbidden rules out every file, and isn't an error.
- If several ids of an `include` have the same fault, the first of them is named.
- A save is refused for the first of these: its name or body (400), its `include` (422),
  `too_many_sets`, `too_many_files`. A set is never cut short to fit.
- A saved set may be empty. Names that differ in case are different sets.
- Reading or deleting a name that no set could have gets 404. `GET /sets?file=` with an unknown or
  empty id lists no sets.
