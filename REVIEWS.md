# Reviews

## 2027-01-07, of 6c252b7

One bug, of speed. I saw no wrong verdict, signature or chain, and no panic.

### Bug: minutes for a 52 KB file whose functions call their neighbours both ways

Think of 1,000 screens with Next and Back, each of which writes its own table. The file has no
callbacks, handlers or promises.

    awk -v n=1000 'BEGIN { for (i = 0; i < n; i++) {
      print "resource r" i " fn f" i "() { write r" i
      if (i > 0) print "f" i - 1 "()"
      if (i < n - 1) print "f" i + 1 "()"
      print "}" } }' > line.fx
    time tmp/main line.fx > line.out

**The right answer** is the report in about a second. README.md says that time grows with the number
of statements times their effects, so twice the functions should take four times as long here. If
each function calls only the next, in a ring, the very same 12 MB report takes 0.6 s.

**The program** prints the right report, but twice the functions take eight to ten times as long:

| Functions | 250   | 500   | 1,000 | 1,500 |
|-----------|-------|-------|-------|-------|
| Time      | 0.9 s | 8.7 s | 68 s  | 209 s |

It shows with fewer effects too. A line of 20,000 functions, in which function `i` writes resource
`i * 140 / 20000`, takes 26 s. README.md gives 3 to 5 s for a recursion of that size with 140
effects. It does say that a statement in a recursion is worked out again, but nothing there leads a
reader to expect minutes. I took the times with up to four runs at once, on four cores.

### Known gaps, for the owner to decide

README.md or NOTES.md names each of these. I tried them, and they could hurt a user.

1. **A chain can send the reader to the wrong cause** (the second open question in NOTES.md). Here
   `save`'s whole chain is "save calls retry, which breaks its own promise", and `retry`'s error is
   for the write in its handler. But `save` never reaches that handler, since its block throws
   nothing. No line shows the block's own write, and mending `retry` leaves `save` broken.

       resource log
       exception Timeout
       fn retry(job) only call job { try { job() } catch Timeout { write log; job() } }
       fn save() pure { retry(fn { write log }) }

2. **A small file can take minutes if handlers that depend on a callback lead to one another.**
   README.md's fourteen functions took 101 s. So did a workflow of 80 states in a ring (9 KB), where
   40 took 4 s. The checker prints nothing while it works. Each state had this form:

       fn s5(j) { write r5; try { j() } catch E5 { s6(j) } catch B5 { s4(j) } }

### What I tried

- 20,000 random programs against an interpreter that I wrote for this review, with up to 12
  functions, three callbacks each, limits, `extern` functions and rethrows. It skipped 20 that were
  too large for it. Signatures, exit codes and what each promise and argument is blamed for all
  agreed. Of 228,000 errors, 72,000 had a stopped chain, and reading on always came to the effect.
  No chain passed a broken promise except to avoid a circle, and no two errors were left alike. I
  didn't compare the warnings or the errors' conditions with it.
- Odd text: an empty file, a byte-order mark, UTF-16, bad bytes, NUL, CR, names that begin with
  keywords, stray commas and semicolons, and blocks nested 1,000 and 1,001 deep.
- Odd files: a link, a folder, a named pipe, slow input, closed streams, a full disk, odd file
  names, the same file twice, and the report piped back in.
- Large programs: random ones of up to 20,000 functions with recursion and callbacks, 100,000 nested
  broken promises, and layers of retries. None of those took over 3 s. 20,000 functions that each
  have their own resource, exception and handler took 8 s, as README.md leads one to expect.

## 2027-01-07, of 821bb0c

A second review of the same code. Three bugs, all of time or memory, and none needs recursion. I saw
no wrong verdict, warning, condition or message, and no panic. The bug above is still open.

### Bug 1: minutes for a small file that nests a transaction helper

`tx` runs a job, and rolls back if it throws anything. The rollback can fail too. There are `e`
exceptions under `Error`, as a large library has, and `n` functions that nest two transactions.

    gen() { awk -v e=$1 -v n=$2 'BEGIN { print "resource db exception Error"
      for (i = 0; i < e; i++) print "exception E" i " extends Error"
      print "extern fn rollback() may write db, throw Error"
      print "fn tx(job) { try { job() } catch Error { rollback(); rethrow } }"
      for (i = 0; i < n; i++) print "fn f" i "(job) { tx(fn { tx(job) }) }" }'; }
    gen 300 300 > tx.fx
    time tmp/main tx.fx > tx.out

**The right answer** is the report within seconds. README.md says that time grows with the number of
statements times their effects. Its exception for handlers that lead to one another doesn't apply,
since this file has one handler and one condition. With plain `tx(job)` in each function, the very
same report takes 3 s, or 0.6 s for `gen 2000 1`.

**The program** prints the right report, but takes 158 s and 2.4 GB for this 19 KB file. Twice the
exceptions take eight times as long, even if the file has only three functions:

| `e`, `n` | 250, 1 | 500, 1 | 1,000, 1 | 2,000, 1 | 100, 1,000 | 300, 300 |
|----------|--------|--------|----------|----------|------------|----------|
| Time     | 0.3 s  | 2.4 s  | 22 s     | 175 s    | 16 s       | 158 s    |

I took the times with up to four runs at once, on four cores.

### Bug 2: 12 GB for an 86 KB file that only calls that helper

    gen 300 3000 | sed 's/tx(fn { tx(job) })/tx(job)/' > plain.fx
    tmp/main plain.fx > plain.out

**The right answer** is the report in a few hundred MB. README.md says that memory grows with the
number of blocks times the effects of each, and gives "over 1 GB" for a file with more of those. If
the handler is `catch E0`, a report of the same size takes 0.4 GB and 2.5 s.

**The program** takes 11.8 GB and 30 s, which is more memory than many machines have. It's 4 MB for
each one-line function, and grows with the square of the number of exceptions.

### Bug 3: a report with no chain to cut is nearly three times as slow as before the ticket

    awk 'BEGIN { print "exception Error"
      for (i = 0; i < 200; i++) print "exception E" i " extends Error"
      print "extern fn get() may throw Error"
      print "fn c0() { try { get() } catch E0 { get() } }"
      for (i = 0; i < 500; i++) print "fn c" i + 1 "() { c" i "() }"
      for (i = 0; i < 500; i++) print "fn f" i "() pure { c500() }" }' > deep.fx

**The right answer** is the same report, as fast as before, by the ticket's second "must hold" and
rule 11 in NOTES.md. A build of ef2ef4c takes 5.3 to 6.2 s.

**The program** prints the same bytes, but takes 16.2 to 16.8 s (three runs each, in turn). This is
a small matter: with 50 exceptions and calls 50 deep, I saw no difference.

### Known gaps, for the owner to decide

1. **An error gives only one of the conditions for an effect** (NOTES.md: one chain for each). This
   one says "may write log if j throws A", and the second handler gets no error until the first is
   mended. The signature does show both.

       resource log exception A, B
       fn f(j) only call j { try { j() } catch A { write log } catch B { write log } }

2. **Nested promises are slow if exceptions from one `extern` item take different ways**, as
   README.md says. 20,000 levels with three exceptions took 31 s. Few real files are that deep.

### What I tried

- 10,000 random programs against a new interpreter of my own, for what the last review left out (it
  skipped one as too large). All 168,000 warnings matched word for word. Blame agreed in 53,000
  errors. Each of their 1,665 conditions was within the limits, was enough for its effect, and was
  needed.
- The same programs against a build from before the ticket. Blame, conditions, signatures and exit
  codes were unchanged, and so was every report with no stop. Cutting and joining the old errors as
  the ticket says gave the new ones word for word, except in 624 programs where that makes a circle
  (the first open question in NOTES.md). I didn't check the chains of those.
- 20,000 programs with a token or two dropped, added or changed, against a parser of my own. Every
  mistake of grammar was reported at the right token, and no valid grammar was refused.
- Odd comments, names such as `or` and `not`, misplaced `rethrow`, and the command's options.
- Wide programs: 1,000 parameters, 20,000 effects under nested promises, 100 handlers on one
  callback, and 100,000 refused arguments. None of those took over a second.
