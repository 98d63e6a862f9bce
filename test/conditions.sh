#!/bin/sh
# Runs $PROGRAM on helpers whose handlers depend on 50,000 exceptions, and may throw as many. A run
# takes a second or two, and would take minutes if it went over a condition again for each effect.
set -eu

awk 'BEGIN {
  print "resource db exception Error extern fn rollback() may write db, throw Error"
  for (i = 0; i < 50000; i++) print "exception E" i " extends Error"
}' > declarations

# Checks the functions, expects the exit code, and saves the report under the given name.
check() {
  { cat declarations; echo "$3"; } > in
  code=0
  timeout 30 "$PROGRAM" in > "$1" || code=$?
  [ "$code" = "$2" ] || { echo "expected exit code $2, but got $code, for: $3"; exit 1; }
}

tx='fn tx(job) { try { job() } catch Error { rollback(); rethrow } }'
check plain 0 "$tx fn order(job) { tx(job) }"
check nested 0 "$tx fn order(job) { tx(fn { tx(job) }) }"
cmp plain nested

# Each exception of step0 is one call deeper than the last. So if two handlers call it, their
# conditions take turns in the summary.
awk 'BEGIN {
  for (i = 0; i < 1000; i++) print "fn step" i "() { throw E" i "; step" i + 1 "() }"
  print "fn step1000() {} fn undo() { step0(); rollback() }"
}' > steps

# Nesting a helper adds nothing to it, whatever its conditions are.
for body in \
  'try { job() } catch Error { rollback() }' \
  'try { job() } catch E0 {} catch Error { rollback(); rethrow }' \
  'try { job() } catch Error { try { done() } catch Error { rollback() } rethrow }' \
  'try { job() } catch Error { undo() } try { done() } catch Error { undo() }'; do
  helper="fn tx(job, done) { $body }"
  case $body in *undo*) cat steps >> declarations ;; esac
  check plain 0 "$helper fn order(job, done) { tx(job, done) }"
  check nested 0 "$helper fn order(job, done) { tx(fn { tx(job, done) }, done) }"
  cmp plain nested
done

# Promises, arguments and handlers are judged by the same conditions, with and without limits.
judged() {
  check report "$1" "$tx fn memo(compute pure) {} $3"
  grep -q -- "$2\$" report || { echo "expected '$2' for: $3"; exit 1; }
}

judged 1 'may write db if job throws Error' 'fn order(job) only call job { tx(fn { tx(job) }) }'
judged 1 'may write db if job throws E49999' 'fn order(job only throw E49999) pure { tx(job) }'
judged 1 'may write db if job throws Error' 'fn order(job only throw Error) { memo(fn { tx(job) }) }'
judged 0 "can't throw that" 'fn order(job pure) pure { tx(job); try { tx(job) } catch Error {} }'
