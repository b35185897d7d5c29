# Reviews

## 2027-01-09, of 25d57b9
**No bug found.** All of this was tried on the built server:
- 4,000 random files of every kind, with repeated positions, cancellation, overflow, infinities and
  NaNs, against sums in exact fractions. The 689 refusals were deserved. Each of the others was a
  duplicate of a shuffled copy of its sums, and the renumbering was right in both directions.
- Odd numbers, line endings, comments, names and requests. Files cut short, doubled, or quoted in a
  comment.
- Grids, chains, trees, dense and block matrices of up to 2,000,000 entries, with shuffled copies.
  Eight of the largest uploads at once, and an upload and a download that took three minutes.
- 600 selections against the best cover, and 25 with 16 to 32 items and just enough budget. None
  missed an item that it could have covered. Selecting, paging and restarting with 100,000 files.
- Eight callers adding and deleting the same files and sets, through 15 kills. Strangers, repeated
  requests, and the limits of 100 sets, 200 files alike and 100,000 files.

### For the owner to decide
These look deliberate, or need outside damage, but each could hurt a user.
1. **Uploading a damaged file again doesn't mend it.** After a stored file was changed, cut short or
   removed on the disk, its download got 503, and never wrong bytes. Uploading the right bytes then
   got 200, as if all were well, and the download still got 503. If a saved set has the file, it
   can't be deleted first either (409).
2. **Two blocks are enough for the search to give up on a true copy.** Take two periodic chains (2
   on the diagonal, and -1 to each neighbor) of 5,000 and 10,000 rows. The copy with its blocks
   swapped ends as `gave_up`. So did one of two shuffles of 30 random 8 × 8 blocks with three ones
   in each row and column. They stay possible matches, and can't be searched for longer.
3. **A file that's cut inside its last value is accepted.** `1 1 1.25e-10`, without its last digit
   and newline, gets 201 and is a duplicate of a file with 0.125. Only the missing newline shows it.
4. **A value that underflows can fake a duplicate.** A 1 × 1 file with 1e-999 is a `verified`
   duplicate of one with no entries, while integers are refused to prevent just that.
5. **A matrix can be refused because of 200 that aren't copies of it.** All 16 × 16 patterns with
   three ones in each row and column share a fingerprint. After 200 with two blocks each, one with a
   single block got 409 `too_many_alike`.
6. **Copies cost by the pair.** Six orderings of a 630 × 630 grid's matrix (32 MB each) made 15
   comparisons. They took 38 s with the uploads, and 540 MB of disk.
7. **Sums may differ from the reporter's solver's,** since they're rounded once. NOTES.md already
   asks about this, and about integer sums beyond ±2^53. Both behave as it says.

README.md gives about 2 s for the largest upload. One with 2,000,000 rows and as many different
values took 4 to 5 s.

## 2027-01-09, of 5e1d7be
**No bug found.** This review looked where the one above didn't, also on the built server:
- Upgrades from four earlier commits (1cd5ecf, 10b78ef, cc27a76 and 4cd7abd), each killed just after
  three large copies were uploaded. Files, matches, renumberings and the saved set stayed the same,
  the comparisons were finished, and new copies of old files were noticed.
- 6,000 small files, some with a changed byte, sent to both this and 4cd7abd. The 2,925 that it
  accepted before sums were allowed got the same descriptions (rule 10).
- Shuffled copies of 2,500 matrices that are full of ties, with each renumbering checked, and of 34
  structured ones: periodic grids, Hadamard matrices, designs, assignment problems and parity checks.
- 20,000 long decimals at or next to a rounding tie, and 30,000 sums with ties, subnormal values or
  an overflow on the way, against exact arithmetic.
- The order in which variety adds files, in 300 requests with `include`, `exclude`, `require` and
  `forbid`. Selecting among 98,000 files with 2,186 different lists of properties, and among 100,000
  with the longest names, took under a second. 64 saves at once all worked.
- Memory limits down to 600 MB, writes that fail, 40 uploads of 2,000,000 entries in a row, and a
  data folder that's copied, linked or opened twice. Repeated uploads and deletions leaked no
  disk.
- Uploads that break off, resumed downloads, a file deleted during its download, and odd JSON.

### For the owner to decide
None breaks a stated rule, but each could hurt a user. The seven above are still open.
1. **The search also gives up on true copies that have a single block.** README.md names only
   several blocks as the cause. Take the two periodic chains above, and add a last row and column of
   ones with a zero corner, as a constraint does. The copy with the chains swapped ends as `gave_up`.
   So did a shuffle of a random 300,000 × 600,000 matrix with three ones in each column and six in
   each row. One of 32,400 × 64,800 was verified.
2. **Hard comparisons hold up everyone's.** After 30 shuffles of those two chains were uploaded, two
   1 × 1 duplicates stayed `pending` for 38 s. By then only 29 of the shuffles' 435 pairs were done.
3. **A misspelled filter lists everything, with no warning.** `GET /matrices?properties=wide` gets
   200 and square files, since the parameter is `property`. A request for a set does spell it
   `properties`. `GET /sets?id=ID` likewise lists every set.
4. **With more than 12 items, a set can miss one that the budget could cover,** as README.md warns.
   That happened in 1 of 60 requests that had just enough budget, among 600 varied files. Five files
   of 487 bytes in all covered its 28 items, but that budget got 452 bytes and one item uncovered.
5. **Some solvers' ways to write a number get 400,** so the reporter's file can't be stored as sent:
   Fortran's `1.0D+00` and `1.5-100`, and Windows' `-nan(ind)` and `1.#INF`.
6. **Decimals that cancel on paper can leave an entry.** A position with 0.1, 0.2 and -0.3 counts
   as a nonzero, and one with 0.1 and 0.2 isn't symmetric with 0.3 opposite it. Each value is rounded
   to a 64-bit float before the exact sum, as a solver's would be.
7. **A matrix with NaNs on its diagonal can be `skew_symmetric`,** since a NaN equals its negation
   here. `real general`, `2 2 4 / 1 1 nan / 2 2 nan / 1 2 1 / 2 1 -1` is, so it can be selected for a
   solver that expects a zero diagonal.
