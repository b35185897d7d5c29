# Reviews

## 2027-01-09, of 25d57b9
**No bug found.** All of this was tried on the built server:
- 4,000 random files of every kind, with repeated positions, cancellation, overflow, infinities and
  NaNs, against sums in exact fractions. The 689 refusals were deserved. Each of the others was a
  duplicate of a shuffled copy of its sums, and the renumbering was right in both directions.
- Odd numbers, line endings, comments, names and requests. Files cut short, doubled, or quoted in a
  comment.
- Grids, chains, trees, dense and block matrices of up to 2,000,000 entries, with shuffled copies.
  Eight of the largest uploads at once, and an upload and a download that took three minutes.
- 600 selections against the best cover, and 25 with 16 to 32 items and just enough budget. None
  missed an item that it could have covered. Selecting, paging and restarting with 100,000 files.
- Eight callers adding and deleting the same files and sets, through 15 kills. Strangers, repeated
  requests, and the limits of 100 sets, 200 files alike and 100,000 files.

### For the owner to decide
These look deliberate, or need outside damage, but each could hurt a user.
1. **Uploading a damaged file again doesn't mend it.** After a stored file was changed, cut short or
   removed on the disk, its download got 503, and never wrong bytes. Uploading the right bytes then
   got 200, as if all were well, and the download still got 503. If a saved set has the file, it
   can't be deleted first either (409).
2. **Two blocks are enough for the search to give up on a true copy.** Take two periodic chains (2
   on the diagonal, and -1 to each neighbor) of 5,000 and 10,000 rows. The copy with its blocks
   swapped ends as `gave_up`. So did one of two shuffles of 30 random 8 × 8 blocks with three ones
   in each row and column. They stay possible matches, and can't be searched for longer.
3. **A file that's cut inside its last value is accepted.** `1 1 1.25e-10`, without its last digit
   and newline, gets 201 and is a duplicate of a file with 0.125. Only the missing newline shows it.
4. **A value that underflows can fake a duplicate.** A 1 × 1 file with 1e-999 is a `verified`
   duplicate of one with no entries, while integers are refused to prevent just that.
5. **A matrix can be refused because of 200 that aren't copies of it.** All 16 × 16 patterns with
   three ones in each row and column share a fingerprint. After 200 with two blocks each, one with a
   single block got 409 `too_many_alike`.
6. **Copies cost by the pair.** Six orderings of a 630 × 630 grid's matrix (32 MB each) made 15
   comparisons. They took 38 s with the uploads, and 540 MB of disk.
7. **Sums may differ from the reporter's solver's,** since they're rounded once. NOTES.md already
   asks about this, and about integer sums beyond ±2^53. Both behave as it says.

README.md gives about 2 s for the largest upload. One with 2,000,000 rows and as many different
values took 4 to 5 s.
