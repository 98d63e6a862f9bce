// What the command prints for programs whose parameters have limits.
import server/scenarios
import ../helpers { expect_report }

test "a refused argument gets a chain and exit code 1" with scenarios {
  text = """
    resource cache, net
    extern fn http_get() may read net
    fn memo(compute pure) only read cache, write cache \{ read cache; compute(); write cache }
    fn square() \{}
    fn area() \{ memo(square) }
    fn rate() \{ memo(fn \{ http_get() }) }
    """
  expected = """
    http_get(): read net
    memo(compute pure): call compute, read cache, write cache
    square(): pure
    area(): read cache, write cache
    rate(): read cache, read net, write cache

    memo.fx:6:18: error: memo needs compute to be pure, but rate passes one that may read net
      memo.fx:6:23: the block in rate calls http_get
      memo.fx:2:26: http_get is declared to read net

    5 functions, 1 promise kept, 0 broken, 0 warnings, 2 arguments checked, 1 refused
    """
  expect_report("memo.fx", text, 1, expected)
}

test "arguments within their limits are accepted" with scenarios {
  text = """
    resource db, log
    exception Error
    exception DbError, BadInput extends Error
    exception Deadlock extends DbError
    extern fn sort(compare pure) may call compare
    fn attempt(job only write db,throw DbError, done) only write db, call done \{
      try \{ job() } catch DbError \{ attempt(job, done) }
      done()
    }
    fn nothing() \{}
    fn save() \{ attempt(fn \{ write db; throw Deadlock }, fn \{ write log }) }
    fn dry_run() pure \{ attempt(nothing, nothing) }
    fn rank() pure \{ sort(fn \{ try \{ throw BadInput } catch Error \{} }) }
    """
  expected = """
    sort(compare pure): call compare
    attempt(job only write db, throw DbError, done): call job catching DbError, call done
    nothing(): pure
    save(): write db, write log
    dry_run(): pure
    rank(): pure

    6 functions, 3 promises kept, 0 broken, 0 warnings, 4 arguments checked, 0 refused
    """
  expect_report("within.fx", text, 0, expected)
}

test "an argument is checked even if it's never called, caught outside or never reached"
    with scenarios {
  text = """
    resource log
    exception Error
    exception Timeout extends Error
    fn keep(later only throw Timeout) \{}
    fn guard(job pure) \{ job() }
    fn fail() \{ throw Error }
    fn never_called() pure \{ keep(fail) }
    fn caught_outside() pure \{ try \{ guard(fn \{ throw Timeout }) } catch Timeout \{} }
    fn never_reached() pure \{ try \{} catch Error \{ guard(fn \{ write log }) } }
    """
  expected = """
    keep(later only throw Timeout): pure
    guard(job pure): call job
    fail(): throw Error
    never_called(): pure
    caught_outside(): pure
    never_reached(): pure

    excuses.fx:9:40: warning: `catch Error` in never_reached catches nothing, since its try block can't throw that

    excuses.fx:7:31: error: keep needs later only to throw Timeout, but never_called passes one that may throw Error
      excuses.fx:7:31: never_called passed fail for it
      excuses.fx:6:13: fail throws Error

    excuses.fx:8:40: error: guard needs job to be pure, but caught_outside passes one that may throw Timeout
      excuses.fx:8:45: the block in caught_outside throws Timeout

    excuses.fx:9:54: error: guard needs job to be pure, but never_reached passes one that may write log
      excuses.fx:9:59: the block in never_reached writes log

    6 functions, 3 promises kept, 0 broken, 1 warning, 3 arguments checked, 3 refused
    """
  expect_report("excuses.fx", text, 1, expected)
}

test "a callback that's passed on may do whatever its own limit allows" with scenarios {
  text = """
    resource db, mail
    fn transaction(body only write db, read db) \{ body() }
    fn narrow(query only read db) \{ transaction(query) }
    fn wide(step only write db, write mail) \{ transaction(step) }
    fn open(action) only call action \{ transaction(fn \{ action() }) }
    """
  expected = """
    transaction(body only write db, read db): call body
    narrow(query only read db): call query
    wide(step only write db, write mail): call step
    open(action): call action

    onward.fx:4:55: error: transaction needs body only to write db, read db, but wide passes one that may write mail
      onward.fx:4:55: wide passed its own callback step for it
      onward.fx:4:29: step is allowed to write mail

    onward.fx:5:48: error: transaction needs body only to write db, read db, but open passes one that may call action
      onward.fx:5:53: the block in open calls open's callback action

    4 functions, 1 promise kept, 0 broken, 0 warnings, 3 arguments checked, 2 refused
    """
  expect_report("onward.fx", text, 1, expected)
}

test "promises and handlers are judged within the function's own limits" with scenarios {
  text = """
    resource log
    exception IoError, BadInput
    exception Timeout extends IoError
    fn quiet(job only throw IoError) pure \{
      try \{ job() } catch IoError \{} catch BadInput \{ write log }
    }
    fn leaky(job only write log, throw IoError) only write log \{ job() }
    fn open(job only write log, throw IoError) only call job \{ job() }
    fn noisy(job only throw Timeout) pure \{ try \{ job() } catch Timeout \{ write log } }
    """
  expected = """
    quiet(job only throw IoError): call job catching IoError or BadInput; if job throws BadInput: write log
    leaky(job only write log, throw IoError): call job
    open(job only write log, throw IoError): call job
    noisy(job only throw Timeout): call job catching Timeout; if job throws Timeout: write log

    inside.fx:5:40: warning: `catch BadInput` in quiet catches nothing, since its try block can't throw that

    inside.fx:7:4: error: leaky promises only to write log, but may throw IoError, throw Timeout
      inside.fx:7:62: leaky calls its callback job
      inside.fx:7:30: job is allowed to throw IoError, Timeout

    inside.fx:9:4: error: noisy promises to be pure, but may write log if job throws Timeout
      inside.fx:9:61: noisy catches Timeout
      inside.fx:9:71: noisy writes log

    4 functions, 2 promises kept, 2 broken, 1 warning, 0 arguments checked, 0 refused
    """
  expect_report("inside.fx", text, 1, expected)
}

test "broken promises come before refused arguments" with scenarios {
  text = """
    resource log
    exception Timeout
    fn memo(compute pure) pure \{ compute() }
    fn cached(fetch only throw Timeout) \{ memo(fn \{ try \{ fetch() } catch Timeout \{ write log } }) }
    fn total() pure \{ memo(fn \{ write log }) }
    """
  expected = """
    memo(compute pure): call compute
    cached(fetch only throw Timeout): call fetch catching Timeout; if fetch throws Timeout: write log
    total(): write log

    both.fx:5:4: error: total promises to be pure, but may write log
      both.fx:5:19: total calls memo
      both.fx:3:30: memo calls its callback compute
      both.fx:5:29: the block in total writes log

    both.fx:4:44: error: memo needs compute to be pure, but cached passes one that may write log if fetch throws Timeout
      both.fx:4:71: the block in cached catches Timeout
      both.fx:4:81: the block in cached writes log

    both.fx:5:24: error: memo needs compute to be pure, but total passes one that may write log
      both.fx:5:29: the block in total writes log

    3 functions, 1 promise kept, 1 broken, 0 warnings, 2 arguments checked, 2 refused
    """
  expect_report("both.fx", text, 1, expected)
}

test "an extern function's parameter may have a limit" with scenarios {
  text = """
    extern fn sort(compare pure) may call compare
    fn rank(order pure) pure \{ sort(order) }
    """
  expected = """
    sort(compare pure): call compare
    rank(order pure): call order

    2 functions, 1 promise kept, 0 broken, 0 warnings, 1 argument checked, 0 refused
    """
  expect_report("one.fx", text, 0, expected)
}
