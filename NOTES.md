# Notes

## Open questions
None.

## Rules that must always hold
1. Once an upload has got 200 or 201, I can download exactly those bytes, whatever had happened to
   an earlier copy, and even after a crash.
2. The symmetry, distance from the diagonal and blocks that I'm told are those of my matrix.
3. Two matrices are called duplicates only when a renumbering has been found and checked entry by
   entry.
4. A renumbered copy is never missed: it's at least a possible match.
5. A set, saved or not, never exceeds my budget.
6. A set, saved or not, names exactly the items that I asked for and none of its files covers.
7. A set has every file that I included, and none that I ruled out.
8. Until it's replaced or deleted, a saved set stays the same, and all its files can be downloaded,
   whatever is uploaded or deleted, even at the same moment or across a crash.
9. A position that's given more than once is one entry, with the sum of its values, or a one in a
   `pattern` file.
10. A file that gives each position once is described as it was before sums were accepted. For a new
    file, this gives way to rules 11 and 12.
11. A number in a new file is read as zero only if it's zero as written.
12. A new file is `skew_symmetric` only if its diagonal is zero, and `hermitian` only if its
    diagonal's imaginary parts are.

## Other rules
- Rows and columns may be renumbered separately, so rectangular matrices can be duplicates too. A
  transpose isn't a renumbering.
- Only uncompressed files are read.
- Values are read as 64-bit floats, and compared with no tolerance. A NaN equals a NaN.
- A new file is compared with an older one as that was first read. So one with no entries is a
  duplicate of an older file whose only entry is 1e-999.
- `nan()` and `1.#INFe+000` are accepted. `1.#INF00D+000` isn't, since `D` is only for decimals.
- An `integer` file with a value beyond ±2^53 is refused, since rounding could fake a duplicate.
- An explicit zero stays in the file, but isn't an entry of the matrix.
- A `pattern` file's entries are ones, so it can be a duplicate of a file that spells them out.
  In a skew-symmetric one, their mirror images are -1.
- A symmetric, skew-symmetric or Hermitian file may list an entry on either side of the diagonal.
  One that lists both a position and its mirror image is refused, even if either is zero. Each line
  on its diagonal has to agree with its symmetry.
- Only a position's whole sum can be too large, so 1e308, 1e308 and -1e308 are accepted. So is a sum
  that has an infinity or a NaN among its values.
- Bytes that are uploaded again keep their first name and uploader. Names needn't be unique.
- Uploading a file again changes its download's `etag`. A download that's under way isn't disturbed,
  but one that's resumed afterward gets the whole file.
- A comparison that fails, as for lack of memory, stays `pending` and is tried until it works.
- A file is refused with 409 if 200 with its fingerprint are stored, even if it's no duplicate.
- All maintainers share one library. Any of them may replace or delete any set, and delete any file
  that no set has. A file's matches go with it.
- Files that share a fingerprint are selected together only if they're included or to cover items,
  and never for variety.
- How unlike two files are is the number of properties that only one has. Ties go to the smaller.
- A property that's both required and forbidden rules out every file, and isn't an error.
- If several ids of an `include` have the same fault, the first of them is named.
- An unknown query parameter is reported ahead of a bad value, set name or body. Only the four
  routes that README.md names refuse one, and the others ignore it.
- A save is refused for the first of these: its query, name or body (400), its `include` (422),
  `too_many_sets`, `too_many_files`. A set is never cut short to fit.
- A saved set may be empty. Names that differ in case are different sets.
- Reading or deleting a name that no set could have gets 404. `GET /sets?file=` with an unknown or
  empty id lists no sets.
