# effects

An effect checker for a small language. It infers what each function may read, write or throw, even
through callbacks, and prints the signatures, the handlers that catch nothing, and a chain of calls
for every broken promise.

    stet build                   # writes tmp/main
    tmp/main examples/shop.fx    # with no file, or with -, it reads standard input

It exits with 0 if every promise is kept, 1 if one is broken, 2 if the input can't be read or isn't
a valid program, and 3 if the output was lost. A warning doesn't change the exit code. As with other
tools, a reader that goes away, such as `head`, ends it quietly with 141.

## An example

examples/shop.fx is this program:

    resource disk, log
    exception Error
    exception IoError, Timeout, BadPrice extends Error
    exception DiskFull extends IoError

    extern fn write_file() may write disk, throw IoError

    fn each(action) only call action { action() }
    fn retry(job) {
      try { job() } catch Timeout { write log; job() }
    }

    fn parse_price() { throw BadPrice }
    fn save_cache() {
      try { write_file() } catch IoError {} catch DiskFull {}
    }
    fn look_up_tax() { save_cache() }

    fn subtotal() pure {
      try { retry(fn { each(parse_price) }) } catch Error {}
    }
    fn total() pure {
      each(fn { look_up_tax() })
    }

Its report is below. `subtotal` and `total` both call `each`, but only `total` passes it a callback
that writes. And `subtotal` doesn't write the log, since its job never throws `Timeout`.

    write_file(): write disk, throw IoError, throw DiskFull
    each(action): call action
    retry(job): call job catching Timeout; if job throws Timeout: call job, write log
    parse_price(): throw BadPrice
    save_cache(): write disk
    look_up_tax(): write disk
    subtotal(): pure
    total(): write disk

    examples/shop.fx:15:47: warning: `catch DiskFull` in save_cache catches nothing, since an earlier handler gets there first

    examples/shop.fx:22:4: error: total promises to be pure, but may write disk
      examples/shop.fx:23:3: total calls each
      examples/shop.fx:8:36: each calls its callback action
      examples/shop.fx:23:13: the block in total calls look_up_tax
      examples/shop.fx:17:20: look_up_tax calls save_cache
      examples/shop.fx:15:9: save_cache calls write_file
      examples/shop.fx:6:28: write_file is declared to write disk

    8 functions, 2 promises kept, 1 broken, 1 warning

## The language

    declaration = "resource" names
                | "exception" names ["extends" name]
                | "extern" "fn" name "(" [names] ")" ("pure" | "may" list)
                | "fn" name "(" [names] ")" ["pure" | "only" list] block
    list        = item {"," item}
    item        = effect | "call" name
    effect      = "read" name | "write" name | "throw" name
    block       = "{" {statement} "}"
    statement   = effect
                | name "(" [argument {"," argument}] ")"
                | "try" block handler {handler}
    handler     = "catch" names "{" {statement} ["rethrow"] "}"
    argument    = name | "fn" block
    names       = name {"," name}

Semicolons are optional, and `//` begins a comment. A line ends with LF, CR LF or CR.

- There are no values or conditions. Each statement is something that *may* happen, so one that
  follows a `throw` still counts.
- Every parameter is a callback, which is called with no arguments. Pass a function that has no
  parameters, a callback of your own, or a block, which can call your callbacks.
- An exception goes to the first handler that names it or one of its ancestors. A handler's own
  effects count only if it can catch something, and `rethrow` lets out what it caught.
- `pure` promises no effects, and `only` none but those listed. There `throw IoError` covers its
  descendants, and `call f` covers whatever the callback `f` does, even if a handler rethrows it.
- An `extern` function has no body, and is trusted. It may do all that it declares, and throw any
  descendant of an exception that it declares.

In a signature, an effect such as `throw IoError` is exactly that exception. After `catching` or
`throws`, a name stands for its descendants too, apart from those in `(not ...)`.

## What's proved, and what's tested

### Proved

The proofs start from the program once its names have been looked up, and compare the checker with
the plain interpreter in src/meaning.stet. They hold for every program, all callbacks and any depth
of recursion, whenever the checker returns an answer. They stop short of the report's words.

- A function that's accepted as pure can reach no unhandled effect. One that's accepted with `only`
  has no effects but those that it lists, and those of the callbacks that it lists.
- A function that keeps its promise is accepted. For each thing that a function is blamed for, there
  are callbacks with which it really does that, against its promise. They needn't be in the file,
  and may have effects that it doesn't declare.
- A handler removes only the exceptions that it names and their descendants.
- The inferred effects are exact: none is missed, and each one can really happen with the callbacks
  of the call in question. So a noisy callback at one call never makes another caller impure.
- A name in a `catch` is judged to catch nothing exactly when its `try` block can throw nothing that
  would go to it, with any callbacks. No handler is overlooked.
- The counts of promises kept and broken are right.
- Exit code 0 means that every promise holds, and 1 means that one doesn't. If the input could be
  read and no mistake is found in it, it gets one of the two, or 3 if its report was lost. This
  leaves out a run that's ended early: by `--help` (0), a closed pipe (141), a panic (101) or a lack
  of memory (102).
- If a mistake is found in the file, the exit code is 2 and no report is written. Finding the
  mistakes, and finding none in a valid program, is only tested.

### Only tested

That leaves reading the input, parsing, looking up names, expanding `extern` declarations, which
mistake is reported, the chains, a warning's reason, and all of the report's words and places.

src/agreement.tests compares every line of the report with a separate slow model, on over 2,000
generated programs. Those have up to seven functions, with up to two callbacks each, and include
`extern` functions, functions with no promise, and parameters that hide functions.

- Each signature is read back, and has to say just what the model does when the callbacks throw
  nothing, any one or two exceptions, or all of them. Some programs are tried with every mix.
- An error's condition has to be enough for its effect, and is only there if one is needed.
- Each chain is followed with real closures, and with the weakest callbacks that meet its error's
  condition. A step that says "as above" has to work when earlier steps are put in its place.
- The warnings, with their reasons, and the last line have to match word for word.
- Adding comments, or changing how the lines end, has to leave the report as it was.

Mistakes are tested by examples, and by every pair from a list of faulty declarations. That a chain
is short and a signature has no needless clause rests on examples alone.

It isn't proved that the checker ends, or that it never panics. The scripts in test/ run it on large
programs, recursions and hierarchies. Indexes and arithmetic are checked at run time where the
compiler can't prove them, and a failed check exits with 101, which is never a verdict.

## Speed

A chain or a recursion of 100,000 functions takes under a second.

- Memory grows with the number of blocks times the effects of each, and time with the number of
  statements times theirs. So a single recursion through 20,000 functions, with 140 effects, takes 3
  to 5 seconds and over 1 GB.
- Each name in a `catch` costs a pass over the declared effects. 4,000 handlers that each cover
  4,000 exceptions take 2 seconds.
- In a recursion, a statement is worked out again whenever a block that it runs changes. One call
  that passes 4,000 of the recursion's functions as arguments takes 3 seconds.
- Time can be exponential where handlers that depend on a callback lead to one another, since each
  way through them is kept as a condition of its own. Twelve functions, each with two handlers that
  call the next, take 3 seconds, and fourteen take about a minute and have a report of 7 MB. That
  can happen even if the signature is short: ten levels of such handlers in one function of 1 KB
  can take half a minute.
