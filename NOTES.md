# Notes

## Open questions about the spec
- **May the checker give up, or round up, on a program that's too costly to check exactly?** Here it
  does neither, so a file of 1 KB can keep it busy for minutes (see "Speed" in README.md). A limit
  on conditions would refuse some valid programs. Dropping conditions past a limit would blame some
  callers for handlers that their callbacks never reach, against rule 3.
- **If a handler breaks a promise, should the chain also show where its exception came from?** Here
  it doesn't: it says "f catches E", and goes on into the handler.
- **Is a function that only calls its callback pure?** Here it isn't, since it can reach whatever
  the callback does, and the spec says that a pure function reaches nothing. It can promise
  `only call f`, which leaves the callback's effects to each caller.
- **Does `only call f` cover a `throw E` in a handler that caught `E` from `f`?** Here it doesn't,
  since that exception is the function's own. With `rethrow` it's still the callback's.
- **Does a handler around a callback "catch nothing" if no caller in the file passes one that
  throws?** Here it isn't reported, since another caller could. A handler is reported only if it
  catches nothing whatever is passed.
- **Can a callback take callbacks of its own?** Here it can't, which keeps the answers exact. To
  pass `each`, wrap it in a block that supplies its argument, as in `run(fn { each(log) })`.
- **Which mistake is the first, if one of them breaks the grammar?** Here it's that one, wherever it
  is. Names can't be looked up until the whole file is read, since they may be declared later.

## Rules that must always hold
1. A function that's accepted as pure can reach no unhandled effect, and one that's accepted with
   `only` can reach none beyond its list.
2. A handler removes only the exceptions that it names and their descendants.
3. Passing a noisy callback at one call never makes another caller impure. A function is only
   blamed for what it can really do, with the callbacks that it passes, so one that keeps its
   promise is accepted.
4. Every broken promise comes with a chain of calls that really leads to the effect.
5. A handler is reported as catching nothing exactly when its `try` block can throw nothing that
   would go to it.
6. A file with a mistake in it gets a message that says where, and never a verdict.

## Other rules
- Only the first mistake in a file is reported, which is the one nearest its start, apart from the
  open question above. If a name is declared twice, the second declaration is the mistake.
- An exception has to be declared after its parent. Otherwise declarations may come in any order.
- Names are ASCII letters, digits and underscores, and can't be keywords. Resources, exceptions and
  functions have separate names, and a parameter hides a function of the same name.
- Blocks may be nested 1,000 deep, which keeps the parser within its stack. Calls have no limit.
- Writing a resource and reading it are separate effects, and neither allows the other.
- Callers go by what a function does, and not by what it promises.
- A promise has to hold for any callbacks, and not only for those that the file passes. They may
  even have effects that the file doesn't declare, so only `call f` can cover a call of `f`.
- Each name in a `catch` is judged by itself, and as if its `try` were reached.
- A broken promise gets one chain for each forbidden effect or callback. It's a short one, but in a
  recursion it may not be the shortest.
- If a chain takes the same way from a function to its callback twice, the second time is abridged
  to one line that ends with "as above".
