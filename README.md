# effects

A function that looks harmless may write a file five calls down. This command finds out. It reads a
program in a small language with effects, exceptions and callbacks, and infers what each function
may read, write or throw. It prints each function's signature, and warns of handlers that catch
nothing. If a function breaks its promise, such as to be pure, or a callback does more than its
parameter allows, it prints the chain of calls that leads to the effect.

## Running it

The first of these commands builds the checker as tmp/main, and the second checks a file:

    stet build
    tmp/main examples/shop.fx

With no file, or with `-`, it reads standard input.

It exits with 0 if all is well, 1 if a promise is broken or an argument is refused, 2 if the input
can't be read or isn't a valid program, and 3 if the output was lost. A warning doesn't change the
exit code. As with other tools, a reader that goes away, such as `head`, ends it quietly with 141.

## An example

examples/shop.fx is this program:

    resource disk, log
    exception Error
    exception IoError, Timeout, BadPrice extends Error
    exception DiskFull extends IoError

    extern fn write_file() may write disk, throw IoError

    fn each(action) only call action { action() }
    fn retry(job) {
      try { job() } catch Timeout { write log; job() }
    }

    fn parse_price() { throw BadPrice }
    fn save_cache() {
      try { write_file() } catch IoError {} catch DiskFull {}
    }
    fn look_up_tax() { save_cache() }

    fn subtotal() pure {
      try { retry(fn { each(parse_price) }) } catch Error {}
    }
    fn total() pure {
      each(fn { look_up_tax() })
    }

`tmp/main examples/shop.fx` prints the report below. `subtotal` and `total` both call `each`, but
only `total` passes it a callback that writes. And `subtotal` doesn't write the log, since its job
never throws `Timeout`.

    write_file(): write disk, throw IoError, throw DiskFull
    each(action): call action
    retry(job): call job catching Timeout; if job throws Timeout: call job, write log
    parse_price(): throw BadPrice
    save_cache(): write disk
    look_up_tax(): write disk
    subtotal(): pure
    total(): write disk

    examples/shop.fx:15:47: warning: `catch DiskFull` in save_cache catches nothing, since an earlier handler gets there first

    examples/shop.fx:22:4: error: total promises to be pure, but may write disk
      examples/shop.fx:23:3: total calls each
      examples/shop.fx:8:36: each calls its callback action
      examples/shop.fx:23:13: the block in total calls look_up_tax
      examples/shop.fx:17:20: look_up_tax calls save_cache
      examples/shop.fx:15:9: save_cache calls write_file
      examples/shop.fx:6:28: write_file is declared to write disk

    8 functions, 2 promises kept, 1 broken, 1 warning

An effect may depend on what a callback throws, as `retry`'s write does. An error for such an effect
ends with a condition, such as "if job throws Timeout". An error gives just one condition for each
effect, so another may show up once you've mended the first. The signature has them all.

## The language

A program is a series of declarations, with this grammar:

    declaration = "resource" names
                | "exception" names ["extends" name]
                | "extern" "fn" name "(" [parameters] ")" ("pure" | "may" list)
                | "fn" name "(" [parameters] ")" ["pure" | "only" list] block
    parameters  = parameter {"," parameter}
    parameter   = name ["pure" | "only" effect {"," effect}]
    list        = item {"," item}
    item        = effect | "call" name
    effect      = "read" name | "write" name | "throw" name
    block       = "{" {statement} "}"
    statement   = effect
                | name "(" [argument {"," argument}] ")"
                | "try" block handler {handler}
    handler     = "catch" names "{" {statement} ["rethrow"] "}"
    argument    = name | "fn" block
    names       = name {"," name}

Semicolons are optional, and `//` begins a comment. A line ends with LF, CR LF or CR.

- There are no values or conditions. Each statement is something that *may* happen, so one that
  follows a `throw` still counts.
- Every parameter is a callback, which is called with no arguments. Pass a function that has no
  parameters, a callback of your own, or a block, which can call your callbacks.
- An exception goes to the first handler that names it or one of its ancestors. A handler's own
  effects count only if it can catch something, and `rethrow` lets out what it caught.
- `pure` promises no effects, and `only` none but those listed. There `throw IoError` covers its
  descendants, and `call f` covers whatever the callback `f` does, even if a handler rethrows it.
- An `extern` function has no body, and is trusted. It may do all that it declares, and throw any
  descendant of an exception that it declares.

In a signature, an effect such as `throw IoError` is exactly that exception. After `catching` or
`throws`, a name stands for its descendants too, apart from those in `(not ...)`.

## Limits

A parameter may limit what its callback does, even in an `extern` function. In examples/limits.fx,
`compute` has to be pure, `job` may write `db` and throw `DbError` or a descendant, and `done` has
no limit:

    resource db, mail
    exception DbError

    fn memo(compute pure) pure { compute() }
    fn attempt(job only write db, throw DbError, done) {
      try { job() } catch DbError { job() }
      done()
    }

    fn save() { attempt(fn { write db }, fn { write mail }) }
    fn notify(send only write mail) { memo(send) }

`tmp/main examples/limits.fx` accepts what `save` passes, and refuses what `notify` does:

    memo(compute pure): call compute
    attempt(job only write db, throw DbError, done): call job catching DbError, call done; if job throws DbError: call job
    save(): write db, write mail
    notify(send only write mail): call send

    examples/limits.fx:11:40: error: memo needs compute to be pure, but notify passes one that may write mail
      examples/limits.fx:11:40: notify passed its own callback send for it
      examples/limits.fx:11:21: send is allowed to write mail

    4 functions, 1 promise kept, 0 broken, 0 warnings, 2 arguments checked, 1 refused

These are the rules for limits:

- Every argument for a limited parameter is checked, even if it's never called or its call is never
  reached. Handlers inside the argument count, but those around the call or in the callee don't.
- The passing function's own callbacks may do whatever their limits allow. One with no limit may do
  anything, so no limit covers a call of it.
- A function's promise and its handlers are judged only for callbacks within its limits, so
  `fn apply(f pure) pure { f() }` is accepted. `only call f` still covers all that `f` does.
- Callers go by what they really pass. A signature shows the limits, but what follows its colon
  describes any callbacks.
- Refused arguments are reported after broken promises. If a limited callback is to blame for
  either, the error names its effects, and the chain ends at its limit.
- If the file has a limit, the last line also counts the arguments that were checked and refused.

## Where a chain stops

One effect can break many promises, as it does in examples/stops.fx:

    resource cache, net

    fn rate() pure { read net; write cache }
    fn subtotal() pure { rate() }
    fn total() pure { subtotal() }

So a chain stops at the first step that calls or passes a function whose own promise is reported as
broken for the same effect, or for all of the exceptions that share the chain. That step says where
to read on. Errors of one promise or argument that then have the same condition and steps become
one. `tmp/main examples/stops.fx` prints this:

    rate(): read net, write cache
    subtotal(): read net, write cache
    total(): read net, write cache

    examples/stops.fx:3:4: error: rate promises to be pure, but may read net
      examples/stops.fx:3:18: rate reads net

    examples/stops.fx:3:4: error: rate promises to be pure, but may write cache
      examples/stops.fx:3:28: rate writes cache

    examples/stops.fx:4:4: error: subtotal promises to be pure, but may read net, write cache
      examples/stops.fx:4:22: subtotal calls rate, which breaks its own promise at examples/stops.fx:3:4

    examples/stops.fx:5:4: error: total promises to be pure, but may read net, write cache
      examples/stops.fx:5:19: total calls subtotal, which breaks its own promise at examples/stops.fx:4:4

    3 functions, 0 promises kept, 3 broken, 0 warnings

A chain only stops at an error that this call can cause. In these cases it goes on, though it may
stop later:

- The other error, for any of the chain's effects, has a condition that the callbacks passed at that
  step don't meet. If `retry` "may write log if job throws Timeout", the chain for
  `retry(fn { write log })` goes on to the block. The callbacks of the function at fault count as
  throwing only what its own error's condition says, and nothing if it has none. If that leaves a
  choice of exceptions, every choice has to meet the other condition.
- The other error's chain ends at a limit, which doesn't say what this caller passes.
- Reading on would only lead back to the chain's own error, as it can in a recursion with callbacks.

An error that says `may call job` always keeps its whole chain.

## What's proved, and what's tested

`stet prove --thorough` checks the proofs, and `stet test --thorough --scripts` runs the tests.

### Proved

The proofs cover the checker's decisions, for every program, all callbacks and any depth of
recursion. They compare it with the plain interpreter in src/meaning.stet, where each statement may
happen and an `extern` function does just what it declares. They don't cover reading the file or
writing the report, so the signatures, warnings and errors as you see them are only tested.

Promises, arguments and handlers are judged for all callbacks within their function's limits, and
not just for those that the file passes.

- **Effects.** The checker misses no effect and invents none, for the callbacks of each call. So a
  noisy callback at one call never makes another caller impure.
- **Promises.** A function is accepted exactly when it keeps its promise. With `pure`, it can reach
  no unhandled effect. With `only`, it has just the effects that it lists, and those of the
  callbacks that it lists. The counts of promises kept and broken are right.
- **Arguments.** Every argument for a limited parameter is checked, and it's accepted exactly when
  the limit allows all that it can do.
- **Limits.** If every argument is accepted, and a function is started with callbacks within its
  limits, then no callback ever goes beyond a limit, however many functions pass it on. This relies
  on knowing which function each block is written in, which is only tested.
- **Blame.** Whatever a promise or an argument is found at fault for, it can really do, and isn't
  allowed to. Turning those faults into errors, with their conditions and chains, is only tested.
  But stopping chains, and joining the errors that then read alike, never changes what's blamed or
  on what condition.
- **Handlers.** A handler removes only the exceptions that it names and their descendants. Every
  name in a `catch` is checked, and it's found to catch nothing exactly when its `try` block can
  throw nothing that would go to it.
- **Exit codes.** 0 means that every promise holds and every argument is within its limit, and 1
  that one of them fails. If the input is read and no mistake is found in it, the code is one of
  those two, or 3 if the report was lost. If a mistake is found, it's 2, and there's no report.

All of this is about runs that finish. One can be ended early by `--help` (0), a closed pipe (141),
a panic (101) or a lack of memory (102).

### Only tested

Reading the file is only tested. That covers parsing, looking up names, expanding `extern`
declarations, and finding the first mistake, or none in a valid program. The tests use examples, and
every pair from a list of faulty declarations.

Writing the report is only tested too. That covers the signatures, the chains and where they stop,
which errors become one, a warning's reason, the counts of arguments, and all of the words and
places. src/agreement.tests compares every line of the report with a separate slow model, on over
4,000 generated programs of up to seven functions, about half of which may have limits.

- Each signature is read back, and has to say just what the model does when the callbacks throw
  nothing, any one exception, or all of them. Some programs are tried with more mixes.
- An error's condition has to be within the limits and enough for its effect. It's only there if
  callbacks that throw nothing aren't enough.
- Each chain is followed with real closures, both whole and as it's printed and read on to its end.
  It has to be a way in which this very promise or argument reaches the effect.
- The stopped and joined errors, the warnings and the last line have to match the model's word for
  word.

That a chain is short, and that a signature has no needless clause, rests on examples alone. The
tests in src/whole_reports/ have complete reports, including the three on this page.

It isn't proved that the checker ends, or that it never panics. The scripts in test/ run it on large
programs, recursions, hierarchies, conditions, limits, shared chains and nested promises. Indexes
and arithmetic are checked at run time where the compiler can't prove them, and a failed check exits
with 101, which is never a verdict.

## Speed

An ordinary file of 1,000 functions takes under a tenth of a second, and one of 10,000 under a
second and about 200 MB. Time and memory grow with the number of statements times the effects of
each, so a chain of 100,000 functions with a few effects takes under a second too.

Some shapes are much slower. The checker stays exact however long that takes, so give untrusted
input a time limit.

- Time can be exponential where handlers that depend on a callback lead to one another. Twelve
  functions, each with two handlers that call the next, take up to 3 seconds, and fourteen up to a
  minute. A single function of 1 KB can be as slow.
- Deciding where a chain stops can be exponential too, if it depends on which exception each of many
  callbacks throws.
- Levels that each call the next twice, under different handlers, take 9 seconds for 800 and about a
  minute for 1,600.
- A large recursion with many effects takes seconds. 1,000 functions that each have an effect of
  their own, and call their neighbours both ways inside a `try`, take up to 15.
- Each name in a `catch`, each limited parameter and each argument for one costs a pass over the
  declared effects. That comes to seconds once a file has many thousands of both.
- Nested broken promises are slow if exceptions from one item of an `extern` or a limit take
  different ways. Then 5,000 levels take a second, and 20,000 up to half a minute.
