# effects

An effect checker for a small language. It infers what each function may read, write or throw, even
through callbacks, and prints the signatures, the handlers that catch nothing, and a chain of calls
for every broken promise, and for every argument that goes beyond its parameter's limit.

    stet build                   # writes tmp/main
    tmp/main examples/shop.fx    # with no file, or with -, it reads standard input

It exits with 0 if all is well, 1 if a promise is broken or an argument is refused, 2 if the input
can't be read or isn't a valid program, and 3 if the output was lost. A warning doesn't change the
exit code. As with other tools, a reader that goes away, such as `head`, ends it quietly with 141.

## An example

examples/shop.fx is this program:

    resource disk, log
    exception Error
    exception IoError, Timeout, BadPrice extends Error
    exception DiskFull extends IoError

    extern fn write_file() may write disk, throw IoError

    fn each(action) only call action { action() }
    fn retry(job) {
      try { job() } catch Timeout { write log; job() }
    }

    fn parse_price() { throw BadPrice }
    fn save_cache() {
      try { write_file() } catch IoError {} catch DiskFull {}
    }
    fn look_up_tax() { save_cache() }

    fn subtotal() pure {
      try { retry(fn { each(parse_price) }) } catch Error {}
    }
    fn total() pure {
      each(fn { look_up_tax() })
    }

Its report is below. `subtotal` and `total` both call `each`, but only `total` passes it a callback
that writes. And `subtotal` doesn't write the log, since its job never throws `Timeout`.

    write_file(): write disk, throw IoError, throw DiskFull
    each(action): call action
    retry(job): call job catching Timeout; if job throws Timeout: call job, write log
    parse_price(): throw BadPrice
    save_cache(): write disk
    look_up_tax(): write disk
    subtotal(): pure
    total(): write disk

    examples/shop.fx:15:47: warning: `catch DiskFull` in save_cache catches nothing, since an earlier handler gets there first

    examples/shop.fx:22:4: error: total promises to be pure, but may write disk
      examples/shop.fx:23:3: total calls each
      examples/shop.fx:8:36: each calls its callback action
      examples/shop.fx:23:13: the block in total calls look_up_tax
      examples/shop.fx:17:20: look_up_tax calls save_cache
      examples/shop.fx:15:9: save_cache calls write_file
      examples/shop.fx:6:28: write_file is declared to write disk

    8 functions, 2 promises kept, 1 broken, 1 warning

## The language

    declaration = "resource" names
                | "exception" names ["extends" name]
                | "extern" "fn" name "(" [parameters] ")" ("pure" | "may" list)
                | "fn" name "(" [parameters] ")" ["pure" | "only" list] block
    parameters  = parameter {"," parameter}
    parameter   = name ["pure" | "only" effect {"," effect}]
    list        = item {"," item}
    item        = effect | "call" name
    effect      = "read" name | "write" name | "throw" name
    block       = "{" {statement} "}"
    statement   = effect
                | name "(" [argument {"," argument}] ")"
                | "try" block handler {handler}
    handler     = "catch" names "{" {statement} ["rethrow"] "}"
    argument    = name | "fn" block
    names       = name {"," name}

Semicolons are optional, and `//` begins a comment. A line ends with LF, CR LF or CR.

- There are no values or conditions. Each statement is something that *may* happen, so one that
  follows a `throw` still counts.
- Every parameter is a callback, which is called with no arguments. Pass a function that has no
  parameters, a callback of your own, or a block, which can call your callbacks.
- An exception goes to the first handler that names it or one of its ancestors. A handler's own
  effects count only if it can catch something, and `rethrow` lets out what it caught.
- `pure` promises no effects, and `only` none but those listed. There `throw IoError` covers its
  descendants, and `call f` covers whatever the callback `f` does, even if a handler rethrows it.
- An `extern` function has no body, and is trusted. It may do all that it declares, and throw any
  descendant of an exception that it declares.

In a signature, an effect such as `throw IoError` is exactly that exception. After `catching` or
`throws`, a name stands for its descendants too, apart from those in `(not ...)`.

## Limits

A parameter, also of an `extern` function, may limit what its callback does. Here `compute` has to
be pure, `job` may write `db` and throw `DbError` or a descendant, and `done` has no limit:

    fn memo(compute pure) { ... }
    fn attempt(job only write db, throw DbError, done) { ... }

- Every argument for a limited parameter is checked, even if it's never called or its call is never
  reached. Handlers inside the argument count, but those around the call or in the callee don't.
- The passing function's own callbacks may do whatever their limits allow. One with no limit may do
  anything, so no limit covers a call of it.
- A function's promise and its handlers are judged only for callbacks within its limits, so
  `fn apply(f pure) pure { f() }` is accepted. `only call f` still covers all that `f` does.
- Callers go by what they really pass. A signature shows the limits, but what follows its colon
  describes any callbacks.

Refused arguments are reported after broken promises. If a limited callback is to blame for either,
the error names its effects, and the chain ends at its limit:

    f.fx:3:38: error: memo needs compute to be pure, but wide passes one that may write mail
      f.fx:3:38: wide passed its own callback step for it
      f.fx:3:19: step is allowed to write mail

In a file that has a limit, the last line ends with counts, as in `1 argument checked, 1 refused`.

## Where a chain stops

A chain stops at the first step that calls or passes a function whose own promise is reported as
broken for the same effect, or for all of the exceptions that share the chain. That step says where
to read on. Errors of one promise or argument that then have the same condition and steps become one:

    shop.fx:6:4: error: total promises to be pure, but may read cache, write cache, read net
      shop.fx:6:19: total calls subtotal, which breaks its own promise at shop.fx:5:4

A chain only stops at an error that this call can cause. So it goes on, and may stop later, if the
other error for any of its effects:

- has a condition that the callbacks passed at that step don't meet. If `retry` "may write log if
  job throws Timeout", the chain for `retry(fn { write log })` goes on to the block. The callbacks
  of the function at fault count as throwing only what its own error's condition says, and nothing
  if it has none. If that leaves a choice of exceptions, every choice has to meet the other one.
- has a chain that ends at a limit, which doesn't say what this caller passes.

An error that says `may call job` keeps its whole chain. A chain also goes on past a step from which
reading on would only lead back to its own error, as it can in a recursion with callbacks.

## What's proved, and what's tested

### Proved

The proofs cover the checker's decisions, for every program, all callbacks and any depth of
recursion. They compare it with the plain interpreter in src/meaning.stet, where each statement may
happen and an `extern` function does just what it declares. They don't cover reading the file or
writing the report, so the signatures, warnings and errors as you see them are only tested.

Promises, arguments and handlers are judged for all callbacks within their function's limits, and
not just for those that the file passes.

- **Effects.** The checker misses no effect and invents none, for the callbacks of each call. So a
  noisy callback at one call never makes another caller impure.
- **Promises.** A function is accepted exactly when it keeps its promise. With `pure`, it can reach
  no unhandled effect. With `only`, it has just the effects that it lists, and those of the
  callbacks that it lists. The counts of promises kept and broken are right.
- **Arguments.** Every argument for a limited parameter is checked, and it's accepted exactly when
  the limit allows all that it can do.
- **Limits.** If every argument is accepted, and a function is started with callbacks within its
  limits, then no callback ever goes beyond a limit, however many functions pass it on. This relies
  on knowing which function each block is written in, which is only tested.
- **Blame.** Whatever a promise or an argument is found at fault for, it can really do, and isn't
  allowed to. Turning those faults into errors, with their conditions and chains, is only tested.
  But stopping chains, and joining the errors that then read alike, never changes what's blamed or
  on what condition.
- **Handlers.** A handler removes only the exceptions that it names and their descendants. Every
  name in a `catch` is checked, and it's found to catch nothing exactly when its `try` block can
  throw nothing that would go to it.
- **Exit codes.** 0 means that every promise holds and every argument is within its limit, and 1
  that one of them fails. If the input is read and no mistake is found in it, the code is one of
  those two, or 3 if the report was lost. If a mistake is found, it's 2, and there's no report.

All of this is about runs that finish. One can be ended early by `--help` (0), a closed pipe (141),
a panic (101) or a lack of memory (102).

### Only tested

- Reading the file: parsing, looking up names, expanding `extern` declarations, finding mistakes,
  finding none in a valid program, and which mistake is reported.
- Writing the report: shortening the inferred effects into a signature, the chains and where they
  stop, which errors become one, a warning's reason, the counts of arguments, and all of the words
  and places.

src/agreement.tests compares every line of the report with a separate slow model, on over 2,000
generated programs without limits, and as many that may have them. Those have up to seven functions,
with up to two callbacks each, and include `extern` functions, functions with no promise, and
parameters that hide functions.

- Each signature is read back, and has to say just what the model does when the callbacks throw
  nothing, any one exception, or all of them. Programs without limits are also tried with any two,
  and some with every mix.
- An error's condition has to be within the limits and enough for its effect. It's only there if
  callbacks that throw nothing aren't enough.
- Each whole chain, as it's printed when the other promises are taken away, is followed with real
  closures, and with the weakest callbacks that meet its error's condition. A step that says "as
  above" has to work when earlier steps are put in its place.
- The printed errors have to match those word for word, once a model has cut and joined them.
  The model tries each choice of exceptions with real closures.
- Each printed chain, read on to its end, is followed in the same way as one chain, so it has to be
  a way that this very promise or argument reaches the effect.
- The warnings, with their reasons, and the last line have to match word for word.
- Adding comments, or changing how the lines end, has to leave the report as it was.

Mistakes are tested by examples, and by every pair from a list of faulty declarations. That a chain
is short and a signature has no needless clause rests on examples alone.

It isn't proved that the checker ends, or that it never panics. The scripts in test/ run it on large
programs, recursions, hierarchies, conditions, limits, shared chains and nested promises. Indexes
and arithmetic are checked at run time where the compiler can't prove them, and a failed check exits
with 101, which is never a verdict.

## Speed

A chain or a recursion of 100,000 functions takes under a second.

- Memory grows with the number of blocks times the effects of each, and time with the number of
  statements times theirs. So a single recursion through 20,000 functions, with 140 effects, takes 3
  to 6 seconds and 0.6 GB.
- Effects share their conditions. 3,000 functions that call a helper which may throw any of 300
  exceptions if its job does take a second and 0.3 GB. Nesting that helper takes twice as long.
- Each name in a `catch` costs a pass over the declared effects. 4,000 handlers that each cover
  4,000 exceptions take 1 to 2 seconds.
- So does each limited parameter, and each argument for one. A callback that's passed along 100,000
  limited parameters, in a file with 3,000 exceptions, takes a second.
- 100,000 nested promises, each broken for five effects, take 1 to 2 seconds. But if exceptions from
  one item of an `extern` or a limit take different ways, their whole chains are compared at each
  level. Then time grows with the square of the depth, and 5,000 levels take a second.
- In a recursion, a statement is looked at again whenever a block that it runs changes, but only for
  what's new. 1,000 functions that each have an effect of their own, and call their neighbours both
  ways, take a second in any order. Each look still goes over the statement's arguments or handlers,
  and over the effects that depend on a callback. So with a `try` around each of those calls, they
  take 5 to 15 seconds.
- Time can be exponential where handlers that depend on a callback lead to one another, since each
  way through them is kept as a condition of its own. Twelve functions, each with two handlers that
  call the next, take 3 seconds, and fourteen take about a minute and have a report of 7 MB. That
  can happen even if the signature is short: ten levels of such handlers in one function of 1 KB
  can take half a minute. Deciding where a chain stops can be exponential too, if it depends on
  which exception each of many callbacks throws. The checker stays exact even then, so give
  untrusted input a time limit.
