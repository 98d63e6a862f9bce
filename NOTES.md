# Notes

## Rules that must always hold
1. With callbacks within its limits, a function that's accepted keeps its promise: with `pure` it
   can reach no unhandled effect, and with `only` none beyond its list. If the exit code is 0, that
   goes for every function, and no limited parameter is then given a callback that can go beyond its
   limit, however many functions pass it on.
2. A handler removes only the exceptions that it names and their descendants.
3. Passing a noisy callback at one call never makes another caller impure. A promise or an argument
   is only blamed for what it can really do, with the callbacks that it passes and with its
   function's own callbacks within their limits. So one that stays within its list is accepted.
4. Every error's chain, read on to its end, is a way that this promise or argument can really reach
   the effect, with the callbacks that it passes. Stopping chains and joining errors never changes
   which effects it's blamed for, or on what conditions.
5. A handler is reported as catching nothing exactly when its `try` block can throw nothing that
   would go to it, with callbacks within its function's limits.
6. A file with a mistake in it gets a message that says where, and never a verdict.
7. The checker is exact. It neither gives up nor rounds up, however long that takes.

## Other rules

### Reading a file
- Only the first mistake in a file is reported, which is the one nearest its start. But a mistake of
  grammar comes before any in the names, wherever it is, and `call` in a limit is one of grammar. If
  a name is declared twice, the second declaration is the mistake.
- An exception has to be declared after its parent. Otherwise declarations may come in any order.
- Names are ASCII letters, digits and underscores, and can't be keywords. Resources, exceptions and
  functions have separate names, and a parameter hides a function of the same name.
- Blocks may be nested 1,000 deep, which keeps the parser within its stack. Calls have no limit.

### Promises and handlers
- Writing a resource and reading it are separate effects, and neither allows the other.
- Callers go by what a function does, and not by what it promises.
- A callback with no limit may even have effects that the file doesn't declare. So a function that
  calls it isn't pure, and only `call f` can cover that call.
- `only call f` doesn't cover a `throw E` in a handler that caught `E` from `f`, since that
  exception is the function's own.
- Each name in a `catch` is judged by itself, and as if its `try` were reached.

### Errors
- Exceptions that share a chain share an error. It's a short chain, but in a recursion it may not be
  the shortest.
- An error's condition names only exceptions that the callback's limit allows. With
  `job only throw Timeout`, an effect in a `catch Error` is reported "if job throws Timeout", while
  the signature still says "if job throws Error".
- A condition is shown whenever the chain, before it's stopped, goes through a handler that depends
  on it. So a function that calls a limited `job` again in a `catch Timeout` "may throw Timeout if
  job throws Timeout".
- Refused arguments are ordered by where each begins. An argument counts once in the last line,
  however many errors it has.
- A chain that ends at a limit ends at the first item there that allows its effects.
- A chain through a handler says "f catches E", and doesn't show where the exception came from.
- If a chain takes the same way from a function to its callback twice, the second time is abridged
  to one line that ends with "as above".

### Stopped chains
- An error ends at a limit if its whole chain does, even when it's stopped sooner.
- Whether a chain stops goes by both errors' conditions as they're printed. So the callbacks of the
  function at fault throw only what its condition says, even if its chain ends at a limit that
  allows more.
- Where several errors would only lead to one another, the one that's printed last goes on.
- Errors that become one are printed where the first was, and their effects keep their order.
