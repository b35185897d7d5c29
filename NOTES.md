# Notes

## Open questions
- **May rows and columns be renumbered separately?** Taken as yes, so rectangular matrices can be
  duplicates too. A transpose isn't a renumbering. Independent blocks are defined to match.
- **What if the search tries everything and finds no renumbering?** SPEC.md says that such matrices
  "remain possible matches", so they do, and the reply says how the search ended.
- **May the search give up on a true copy?** Taken as yes, and it stays a possible match. That
  happens with many blocks that look alike from every row, as in a pattern of 100 random 8 × 8
  blocks with three ones in each row and column. Matching block by block would find those.
- **Should every pair of duplicates keep a renumbering?** Taken as yes, so that it's quick to show.
  But 200 orderings of one of the largest matrices then take 300 GB and days of comparing. It could
  be worked out on request instead, in up to 20 s, or fewer large files could share a fingerprint.
- **What if a value is beyond a 64-bit float?** One that's too large, such as 1e999, is refused.
  One that's too small, such as 1e-999, is read as zero, so it's missing from the structure. That
  could be refused too.
- **Must each selected file have every requested property?** Taken as no: a property is covered
  when at least one file of the set has it.
- **Which files count as matrices?** Uncompressed Matrix Market coordinate files. One that gives a
  position twice is refused, since readers disagree on whether to add the values.
- **Who may call?** A bug report's matrix may be private, so even reading takes a maintainer's
  token. All maintainers share one library.

## Rules that must always hold
1. I download exactly the bytes that were uploaded, even after a crash.
2. The symmetry, distance from the diagonal and blocks that I'm told are those of my matrix.
3. Two matrices are called duplicates only when a renumbering has been found and checked entry by
   entry.
4. A renumbered copy is never missed: it's at least a possible match.
5. A selected set never exceeds my budget.
6. A selected set names every property that I asked for and didn't get, and no other.

## Other rules
- Values are read as 64-bit floats, and compared with no tolerance. A NaN equals a NaN.
- An `integer` file with a value beyond ±2^53 is refused, since rounding could fake a duplicate.
- An explicit zero stays in the file, but isn't an entry of the matrix.
- A `pattern` file's entries are ones, so it can be a duplicate of a file that spells them out.
  In a skew-symmetric one, their mirror images are -1.
- A symmetric, skew-symmetric or Hermitian file may list an entry on either side of the diagonal.
  Its diagonal has to agree with its symmetry.
- Bytes that are uploaded again keep their first name and uploader. Names needn't be unique.
- A comparison that fails, as for lack of memory, stays `pending` and is tried until it works.
- A file is refused with 409 if 200 with its fingerprint are stored, even if it's no duplicate.
- Any maintainer may delete any file, and its matches go with it.
- Files that share a fingerprint are selected together only to cover requested properties, and
  never for variety.
- How unlike two files are is the number of properties that only one has. Ties go to the smaller.
