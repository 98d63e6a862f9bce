#!/bin/sh
# Runs $PROGRAM on reports with no chain to stop, in which 1,000 functions reach 500 exceptions
# through the same 1,000 calls. A run takes a second or two, and would take minutes if each function
# followed the way of each exception.
set -eu
. "$(dirname "$0")/helpers.sh"
time_limit=30

# Takes the number of errors for each function, the body at the bottom, and the functions' form.
expect_errors_each() {
  check 1 "
    print \"exception Error extern fn get() may throw Error fn memo(compute pure) {}\"
    for (i = 0; i < 500; i++) print \"exception E\" i \" extends Error\"
    print \"fn retry(job) { try { job() } catch E0 { job() } } fn again(job) { retry(job) }\"
    print \"fn c0() { $2 }\"
    for (i = 0; i < 1000; i++) print \"fn c\" i + 1 \"() { c\" i \"() }\"
    for (i = 0; i < 1000; i++) print \"fn f\" i \"() $3\""
  expect_count $(($1 * 1000)) ': error: '
}

# The exceptions take one way, or part at a call or on the way to a callback, early or late.
expect_errors_each 1 'get()' 'pure { c1000() }'
expect_errors_each 2 'try { get() } catch E0 { get() }' 'pure { c1000() }'
expect_errors_each 2 'try { get() } catch E0 { get() }' '{ memo(c1000) }'
expect_errors_each 2 'again(get)' 'pure { c1000() }'
expect_errors_each 2 'get()' 'pure { again(c1000) }'
