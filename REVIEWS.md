# Reviews

## 2027-01-07, of 6c252b7

One bug, of speed. I saw no wrong verdict, signature or chain, and no panic.

### Bug: minutes for a 52 KB file whose functions call their neighbours both ways

Think of 1,000 screens with Next and Back, each of which writes its own table. The file has no
callbacks, handlers or promises.

    awk -v n=1000 'BEGIN { for (i = 0; i < n; i++) {
      print "resource r" i " fn f" i "() { write r" i
      if (i > 0) print "f" i - 1 "()"
      if (i < n - 1) print "f" i + 1 "()"
      print "}" } }' > line.fx
    time tmp/main line.fx > line.out

**The right answer** is the report in about a second. README.md says that time grows with the number
of statements times their effects, so twice the functions should take four times as long here. If
each function calls only the next, in a ring, the very same 12 MB report takes 0.6 s.

**The program** prints the right report, but twice the functions take eight to ten times as long:

| Functions | 250   | 500   | 1,000 | 1,500 |
|-----------|-------|-------|-------|-------|
| Time      | 0.9 s | 8.7 s | 68 s  | 209 s |

It shows with fewer effects too. A line of 20,000 functions, in which function `i` writes resource
`i * 140 / 20000`, takes 26 s. README.md gives 3 to 5 s for a recursion of that size with 140
effects. It does say that a statement in a recursion is worked out again, but nothing there leads a
reader to expect minutes. I took the times with up to four runs at once, on four cores.

### Known gaps, for the owner to decide

README.md or NOTES.md names each of these. I tried them, and they could hurt a user.

1. **A chain can send the reader to the wrong cause** (the second open question in NOTES.md). Here
   `save`'s whole chain is "save calls retry, which breaks its own promise", and `retry`'s error is
   for the write in its handler. But `save` never reaches that handler, since its block throws
   nothing. No line shows the block's own write, and mending `retry` leaves `save` broken.

       resource log
       exception Timeout
       fn retry(job) only call job { try { job() } catch Timeout { write log; job() } }
       fn save() pure { retry(fn { write log }) }

2. **A small file can take minutes if handlers that depend on a callback lead to one another.**
   README.md's fourteen functions took 101 s. So did a workflow of 80 states in a ring (9 KB), where
   40 took 4 s. The checker prints nothing while it works. Each state had this form:

       fn s5(j) { write r5; try { j() } catch E5 { s6(j) } catch B5 { s4(j) } }

### What I tried

- 20,000 random programs against an interpreter that I wrote for this review, with up to 12
  functions, three callbacks each, limits, `extern` functions and rethrows. It skipped 20 that were
  too large for it. Signatures, exit codes and what each promise and argument is blamed for all
  agreed. Of 228,000 errors, 72,000 had a stopped chain, and reading on always came to the effect.
  No chain passed a broken promise except to avoid a circle, and no two errors were left alike. I
  didn't compare the warnings or the errors' conditions with it.
- Odd text: an empty file, a byte-order mark, UTF-16, bad bytes, NUL, CR, names that begin with
  keywords, stray commas and semicolons, and blocks nested 1,000 and 1,001 deep.
- Odd files: a link, a folder, a named pipe, slow input, closed streams, a full disk, odd file
  names, the same file twice, and the report piped back in.
- Large programs: random ones of up to 20,000 functions with recursion and callbacks, 100,000 nested
  broken promises, and layers of retries. None of those took over 3 s. 20,000 functions that each
  have their own resource, exception and handler took 8 s, as README.md leads one to expect.
