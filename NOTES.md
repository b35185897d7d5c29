# Notes

## Rules that must always hold
1. Once an upload has got 200 or 201, I can download exactly those bytes, whatever had happened to
   an earlier copy, and even after a crash.
2. The symmetry, distance from the diagonal and blocks that I'm told are those of my matrix. For a
   new file, `skew_symmetric` also means that its diagonal is zero, and `hermitian` that its
   diagonal's imaginary parts are.
3. Two matrices are called duplicates only when a renumbering has been found and checked entry by
   entry.
4. A renumbered copy is never missed: it's at least a possible match.
5. A set, saved or not, never exceeds my budget.
6. A set, saved or not, names exactly the items that I asked for and none of its files covers.
7. A set has every file that I included, and none that I ruled out.
8. Until it's replaced or deleted, a saved set stays the same, and all its files can be downloaded,
   whatever is uploaded or deleted, even at the same moment or across a crash.
9. A position that's given more than once is one entry, with the sum of its values, or a one in a
   `pattern` file.
10. A number in a new file is read as zero only if it's zero as written.

## Other rules

### Reading a file
- Only uncompressed files are read.
- `nan()` and `1.#INFe+000` are accepted. `1.#INF00D+000` isn't, since `D` is only for decimals.
- An `integer` file with a value beyond ±2^53 is refused, even if its position's sum is in range.
- An explicit zero stays in the file, but isn't an entry of the matrix.
- A `pattern` file's entries are ones, so it can be a duplicate of a file that spells them out.
  In a skew-symmetric one, their mirror images are -1.
- A symmetric, skew-symmetric or Hermitian file may list an entry on either side of the diagonal.
  One that lists both sides is refused even if either value is zero.
- Only a position's whole sum can be too large, so 1e308, 1e308 and -1e308 are accepted. So is a sum
  that has an infinity or a NaN among its values.

### Stored files
- All maintainers share one library. Any of them may replace or delete any set, and delete any file
  that no set has. A file's matches go with it.
- Files' names needn't be unique.
- Uploading a file again changes its download's `etag`. A download that's under way isn't disturbed,
  but one that's resumed afterward gets the whole file.

### Duplicates
- Rows and columns may be renumbered separately, so rectangular matrices can be duplicates too. A
  transpose isn't a renumbering.
- Values are compared with no tolerance, and a NaN equals a NaN.
- A comparison that fails, as for lack of memory, stays `pending` and is tried until it works.
- A file is refused with 409 if 200 with its fingerprint are stored, even if it's no duplicate.

### Selections and sets
- Files that share a fingerprint are selected together only if they're included or to cover items,
  and never for variety.
- How unlike two files are is the number of properties that only one has. Ties go to the smaller.
- A property that's both required and forbidden rules out every file, and isn't an error.
- If several ids of an `include` have the same fault, the first of them is named.
- A saved set may be empty, and is never cut short to fit. Names that differ in case are different
  sets.
- Reading or deleting a name that no set could have gets 404. `GET /sets?file=` with an unknown or
  empty id lists no sets.

### The order of refusals
- An unknown query parameter is reported ahead of a bad value, set name or body.
- After that, a save is refused for the first of these: its name or body (400), its `include` (422),
  `too_many_sets`, `too_many_files`.
