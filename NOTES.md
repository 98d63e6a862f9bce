# Notes

## Open questions about the spec
- **Does an error "end at a limit" if its own chain is stopped before it gets there?** Here it does.
  It goes by the whole chain as it was chosen, so a caller's chain goes on past that error, and may
  then stop where that one did.

## Rules that must always hold
1. With callbacks within its limits, a function that's accepted as pure can reach no unhandled
   effect, and one that's accepted with `only` can reach none beyond its list.
2. A handler removes only the exceptions that it names and their descendants.
3. Passing a noisy callback at one call never makes another caller impure. A promise or an argument
   is only blamed for what it can really do, with the callbacks that it passes and with its
   function's own callbacks within their limits. So one that stays within its list is accepted.
4. Every error's chain, read on to its end, is a way that this promise or argument can really reach
   the effect, with the callbacks that it passes.
5. A handler is reported as catching nothing exactly when its `try` block can throw nothing that
   would go to it, with callbacks within its function's limits.
6. A file with a mistake in it gets a message that says where, and never a verdict.
7. If the exit code is 0, and a function is started with callbacks within its limits, then it keeps
   its promise, and no limited parameter is ever given a callback that can go beyond its limit,
   however many functions pass it on.
8. The checker is exact. It neither gives up nor rounds up, however long that takes.
9. A file with no limits pays nothing for them: its report doesn't mention them, and is no slower.
10. Stopping chains and joining errors never changes which effects a promise or an argument is
    blamed for, or on what conditions.
11. A report with no chain to stop pays nothing for that, in its words or its speed.

## Other rules
- Only the first mistake in a file is reported, which is the one nearest its start. But a mistake of
  grammar comes before any in the names, wherever it is, and `call` in a limit is one of grammar. If
  a name is declared twice, the second declaration is the mistake.
- An exception has to be declared after its parent. Otherwise declarations may come in any order.
- Names are ASCII letters, digits and underscores, and can't be keywords. Resources, exceptions and
  functions have separate names, and a parameter hides a function of the same name.
- Blocks may be nested 1,000 deep, which keeps the parser within its stack. Calls have no limit.
- A callback can't take callbacks of its own. To pass `each`, wrap it in a block that supplies its
  argument, as in `run(fn { each(log) })`.
- Writing a resource and reading it are separate effects, and neither allows the other.
- Callers go by what a function does, and not by what it promises. They also go by what they really
  pass, whether that's less than a limit allows or more.
- A promise has to hold for any callbacks within its function's limits, and not only for those that
  the file passes. A callback with no limit may even have effects that the file doesn't declare, so
  a function that calls it isn't pure, only `call f` can cover that call, and no limit can.
- `only call f` doesn't cover a `throw E` in a handler that caught `E` from `f`, since that
  exception is the function's own. With `rethrow` it's still the callback's.
- Every argument for a limited parameter is checked, even if it's never called or its call is never
  reached. Handlers inside the argument count, but not those around the call or in the callee.
- Each name in a `catch` is judged by itself, and as if its `try` were reached. It isn't reported
  just because no caller in the file passes a callback that throws it.
- A broken promise or a refused argument gets one chain for each forbidden effect or callback, and
  exceptions that share a chain share an error. It's a short chain, but in a recursion it may not be
  the shortest.
- A chain is chosen whole, and then stops at the first step that calls or passes a function whose
  own promise is reported as broken for all of the error's effects. That step ends with the place of
  that function's error. An error that says `may call job` keeps its whole chain.
- A chain goes on if the other error for any of its effects ends at a limit, or has a condition that
  the callbacks passed at that step don't meet. That's the condition as it's printed, within the
  other function's limits. The callbacks of the function at fault throw only what its own error's
  condition says, even if its chain ends at a limit that allows more. If that leaves a choice of
  exceptions, every choice has to meet the other condition.
- A chain also goes on where reading on would only lead back to its own error, since no error would
  then show the effect. So in `fn f(g) only call g { g(); f(fn { write log }) }`, it goes on past
  "f calls f". Where several errors would form a circle, the one that's printed last goes on.
- Errors of one promise or argument that then have the same condition and steps become one. It's
  printed where the first was, and names their effects in the order that they had.
- An error's condition names only exceptions that the callback's limit allows. With
  `job only throw Timeout`, an effect in a `catch Error` is reported "if job throws Timeout", while
  the signature still says "if job throws Error".
- A condition is shown whenever the chain, before it's stopped, goes through a handler that depends
  on it. So a function that calls a limited `job` again in a `catch Timeout` "may throw Timeout if
  job throws Timeout".
- Errors for refused arguments come after those for broken promises, ordered by where each argument
  begins. An argument counts once in the last line, however many errors it has.
- If a limited callback of the function at fault is to blame, the error names its effects. The chain
  ends at the first item in the limit that allows them.
- A chain through a handler says "f catches E", and doesn't show where the exception came from.
- If a chain takes the same way from a function to its callback twice, the second time is abridged
  to one line that ends with "as above".
