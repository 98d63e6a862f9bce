// What the command prints where one broken promise leads to another.
import server/scenarios
import ../helpers { expect_report }

test "nested broken promises show the way to a cause once" with scenarios {
  text = """
    resource cache, net
    extern fn fetch() may read net
    fn rate() \{ read cache; fetch(); write cache }
    fn line_total() pure \{ rate() }
    fn subtotal() pure \{ line_total() }
    fn total() pure \{ subtotal() }
    """
  expected = """
    fetch(): read net
    rate(): read cache, read net, write cache
    line_total(): read cache, read net, write cache
    subtotal(): read cache, read net, write cache
    total(): read cache, read net, write cache

    shop.fx:4:4: error: line_total promises to be pure, but may read cache
      shop.fx:4:24: line_total calls rate
      shop.fx:3:13: rate reads cache

    shop.fx:4:4: error: line_total promises to be pure, but may write cache
      shop.fx:4:24: line_total calls rate
      shop.fx:3:34: rate writes cache

    shop.fx:4:4: error: line_total promises to be pure, but may read net
      shop.fx:4:24: line_total calls rate
      shop.fx:3:25: rate calls fetch
      shop.fx:2:23: fetch is declared to read net

    shop.fx:5:4: error: subtotal promises to be pure, but may read cache, write cache, read net
      shop.fx:5:22: subtotal calls line_total, which breaks its own promise at shop.fx:4:4

    shop.fx:6:4: error: total promises to be pure, but may read cache, write cache, read net
      shop.fx:6:19: total calls subtotal, which breaks its own promise at shop.fx:5:4

    5 functions, 0 promises kept, 3 broken, 0 warnings
    """
  expect_report("shop.fx", text, 1, expected)
}

test "a chain goes through a function with no promise, and stops at a later error" with scenarios {
  text = """
    resource disk
    fn page() pure \{ body() }
    fn body() \{ footer() }
    fn footer() pure \{ stamp() }
    fn stamp() \{ read disk }
    """
  expected = """
    page(): read disk
    body(): read disk
    footer(): read disk
    stamp(): read disk

    shop.fx:2:4: error: page promises to be pure, but may read disk
      shop.fx:2:18: page calls body
      shop.fx:3:13: body calls footer, which breaks its own promise at shop.fx:4:4

    shop.fx:4:4: error: footer promises to be pure, but may read disk
      shop.fx:4:20: footer calls stamp
      shop.fx:5:14: stamp reads disk

    4 functions, 0 promises kept, 2 broken, 0 warnings
    """
  expect_report("shop.fx", text, 1, expected)
}

test "a chain goes through a promise that's kept, or broken for other effects" with scenarios {
  text = """
    resource db, log, mail
    fn audit() only write log \{ write log }
    fn save() only write db, write log \{ write db; audit(); write mail }
    fn preview() pure \{ save() }
    """
  expected = """
    audit(): write log
    save(): write db, write log, write mail
    preview(): write db, write log, write mail

    shop.fx:3:4: error: save promises only to write db, write log, but may write mail
      shop.fx:3:57: save writes mail

    shop.fx:4:4: error: preview promises to be pure, but may write db
      shop.fx:4:21: preview calls save
      shop.fx:3:38: save writes db

    shop.fx:4:4: error: preview promises to be pure, but may write mail
      shop.fx:4:21: preview calls save, which breaks its own promise at shop.fx:3:4

    shop.fx:4:4: error: preview promises to be pure, but may write log
      shop.fx:4:21: preview calls save
      shop.fx:3:48: save calls audit
      shop.fx:2:29: audit writes log

    3 functions, 1 promise kept, 2 broken, 0 warnings
    """
  expect_report("shop.fx", text, 1, expected)
}

test "a chain stops at a function that's passed, or called in a block" with scenarios {
  text = """
    resource net
    fn each(action) only call action \{ action() }
    fn price() pure \{ read net; write net }
    fn by_name() pure \{ each(price) }
    fn by_block() pure \{ each(fn \{ price() }) }
    """
  expected = """
    each(action): call action
    price(): read net, write net
    by_name(): read net, write net
    by_block(): read net, write net

    shop.fx:3:4: error: price promises to be pure, but may read net
      shop.fx:3:19: price reads net

    shop.fx:3:4: error: price promises to be pure, but may write net
      shop.fx:3:29: price writes net

    shop.fx:4:4: error: by_name promises to be pure, but may read net, write net
      shop.fx:4:21: by_name calls each
      shop.fx:2:36: each calls its callback action
      shop.fx:4:26: by_name passed price for it, which breaks its own promise at shop.fx:3:4

    shop.fx:5:4: error: by_block promises to be pure, but may read net, write net
      shop.fx:5:22: by_block calls each
      shop.fx:2:36: each calls its callback action
      shop.fx:5:32: the block in by_block calls price, which breaks its own promise at shop.fx:3:4

    4 functions, 1 promise kept, 3 broken, 0 warnings
    """
  expect_report("shop.fx", text, 1, expected)
}

test "a refused argument's chain stops too" with scenarios {
  text = """
    resource cache, clock, net
    fn memo(compute pure) \{ read cache; compute() }
    fn rate() pure \{ read clock; read net }
    fn convert() \{ memo(rate) }
    """
  expected = """
    memo(compute pure): call compute, read cache
    rate(): read clock, read net
    convert(): read cache, read clock, read net

    shop.fx:3:4: error: rate promises to be pure, but may read clock
      shop.fx:3:18: rate reads clock

    shop.fx:3:4: error: rate promises to be pure, but may read net
      shop.fx:3:30: rate reads net

    shop.fx:4:21: error: memo needs compute to be pure, but convert passes one that may read clock, read net
      shop.fx:4:21: convert passed rate for it, which breaks its own promise at shop.fx:3:4

    3 functions, 0 promises kept, 1 broken, 0 warnings, 1 argument checked, 1 refused
    """
  expect_report("shop.fx", text, 1, expected)
}

test "a chain for several exceptions stops only where they're all reported" with scenarios {
  text = """
    exception IoError
    exception Timeout extends IoError
    extern fn fetch() may throw IoError
    fn some() only throw Timeout \{ fetch() }
    fn none() pure \{ fetch() }
    fn left() pure \{ some() }
    fn right() pure \{ none() }
    fn careful() pure \{ try \{ none() } catch Timeout \{} }
    """
  expected = """
    fetch(): throw IoError, throw Timeout
    some(): throw IoError, throw Timeout
    none(): throw IoError, throw Timeout
    left(): throw IoError, throw Timeout
    right(): throw IoError, throw Timeout
    careful(): throw IoError

    shop.fx:4:4: error: some promises only to throw Timeout, but may throw IoError
      shop.fx:4:32: some calls fetch
      shop.fx:3:23: fetch is declared to throw IoError

    shop.fx:5:4: error: none promises to be pure, but may throw IoError, throw Timeout
      shop.fx:5:18: none calls fetch
      shop.fx:3:23: fetch is declared to throw IoError, Timeout

    shop.fx:6:4: error: left promises to be pure, but may throw IoError, throw Timeout
      shop.fx:6:18: left calls some
      shop.fx:4:32: some calls fetch
      shop.fx:3:23: fetch is declared to throw IoError, Timeout

    shop.fx:7:4: error: right promises to be pure, but may throw IoError, throw Timeout
      shop.fx:7:19: right calls none, which breaks its own promise at shop.fx:5:4

    shop.fx:8:4: error: careful promises to be pure, but may throw IoError
      shop.fx:8:27: careful calls none, which breaks its own promise at shop.fx:5:4

    6 functions, 0 promises kept, 5 broken, 0 warnings
    """
  expect_report("shop.fx", text, 1, expected)
}

test "errors that become one keep their condition" with scenarios {
  text = """
    resource clock, log
    exception Timeout
    fn note() pure \{ read clock; write log }
    fn retry(job) only call job \{ try \{ job() } catch Timeout \{ note() } }
    """
  expected = """
    note(): read clock, write log
    retry(job): call job catching Timeout; if job throws Timeout: read clock, write log

    shop.fx:3:4: error: note promises to be pure, but may read clock
      shop.fx:3:18: note reads clock

    shop.fx:3:4: error: note promises to be pure, but may write log
      shop.fx:3:30: note writes log

    shop.fx:4:4: error: retry promises only to call job, but may read clock, write log if job throws Timeout
      shop.fx:4:51: retry catches Timeout
      shop.fx:4:61: retry calls note, which breaks its own promise at shop.fx:3:4

    2 functions, 0 promises kept, 2 broken, 0 warnings
    """
  expect_report("shop.fx", text, 1, expected)
}

test "errors that stop at different functions stay apart" with scenarios {
  text = """
    resource disk, log, net
    fn load() pure \{ read disk; write net }
    fn trace() pure \{ write log }
    fn start() pure \{ load(); trace() }
    """
  expected = """
    load(): read disk, write net
    trace(): write log
    start(): read disk, write log, write net

    shop.fx:2:4: error: load promises to be pure, but may read disk
      shop.fx:2:18: load reads disk

    shop.fx:2:4: error: load promises to be pure, but may write net
      shop.fx:2:29: load writes net

    shop.fx:3:4: error: trace promises to be pure, but may write log
      shop.fx:3:19: trace writes log

    shop.fx:4:4: error: start promises to be pure, but may read disk, write net
      shop.fx:4:19: start calls load, which breaks its own promise at shop.fx:2:4

    shop.fx:4:4: error: start promises to be pure, but may write log
      shop.fx:4:27: start calls trace, which breaks its own promise at shop.fx:3:4

    3 functions, 0 promises kept, 3 broken, 0 warnings
    """
  expect_report("shop.fx", text, 1, expected)
}

test "a chain goes on past an error whose condition its callbacks don't meet" with scenarios {
  text = """
    resource log
    exception Timeout
    fn retry(job) only call job \{ try \{ job() } catch Timeout \{ write log; job() } }
    fn save() pure \{ retry(fn \{ write log }) }
    fn load() only throw Timeout \{ retry(fn \{ throw Timeout }) }
    """
  expected = """
    retry(job): call job catching Timeout; if job throws Timeout: call job, write log
    save(): write log
    load(): write log, throw Timeout

    shop.fx:3:4: error: retry promises only to call job, but may write log if job throws Timeout
      shop.fx:3:51: retry catches Timeout
      shop.fx:3:61: retry writes log

    shop.fx:4:4: error: save promises to be pure, but may write log
      shop.fx:4:18: save calls retry
      shop.fx:3:37: retry calls its callback job
      shop.fx:4:29: the block in save writes log

    shop.fx:5:4: error: load promises only to throw Timeout, but may write log
      shop.fx:5:32: load calls retry, which breaks its own promise at shop.fx:3:4

    3 functions, 0 promises kept, 3 broken, 0 warnings
    """
  expect_report("shop.fx", text, 1, expected)
}

test "a chain goes on past an error that ends at a limit" with scenarios {
  text = """
    resource log
    fn apply(f only write log) pure \{ f() }
    fn note() \{ write log }
    fn total() pure \{ apply(note) }
    fn wide(step only write log) pure \{ apply(step) }
    """
  expected = """
    apply(f only write log): call f
    note(): write log
    total(): write log
    wide(step only write log): call step

    shop.fx:2:4: error: apply promises to be pure, but may write log
      shop.fx:2:35: apply calls its callback f
      shop.fx:2:17: f is allowed to write log

    shop.fx:4:4: error: total promises to be pure, but may write log
      shop.fx:4:19: total calls apply
      shop.fx:2:35: apply calls its callback f
      shop.fx:4:25: total passed note for it
      shop.fx:3:13: note writes log

    shop.fx:5:4: error: wide promises to be pure, but may write log
      shop.fx:5:37: wide calls apply
      shop.fx:2:35: apply calls its callback f
      shop.fx:5:43: wide passed its own callback step for it
      shop.fx:5:19: step is allowed to write log

    4 functions, 0 promises kept, 3 broken, 0 warnings, 2 arguments checked, 0 refused
    """
  expect_report("shop.fx", text, 1, expected)
}

test "a callback counts however it's passed on, and a chain may stop later" with scenarios {
  text = """
    resource log
    exception Timeout
    fn retry(job) only call job \{ try \{ job() } catch Timeout \{ write log; job() } }
    fn attempt(job) \{ retry(job) }
    fn note() pure \{ write log }
    fn save() pure \{ attempt(note) }
    fn load() only throw Timeout \{ attempt(fn \{ throw Timeout }) }
    fn page() pure \{ save() }
    """
  expected = """
    retry(job): call job catching Timeout; if job throws Timeout: call job, write log
    attempt(job): call job catching Timeout; if job throws Timeout: call job, write log
    note(): write log
    save(): write log
    load(): write log, throw Timeout
    page(): write log

    shop.fx:3:4: error: retry promises only to call job, but may write log if job throws Timeout
      shop.fx:3:51: retry catches Timeout
      shop.fx:3:61: retry writes log

    shop.fx:5:4: error: note promises to be pure, but may write log
      shop.fx:5:18: note writes log

    shop.fx:6:4: error: save promises to be pure, but may write log
      shop.fx:6:18: save calls attempt
      shop.fx:4:19: attempt calls retry
      shop.fx:3:37: retry calls its callback job
      shop.fx:4:25: attempt passed its own callback job for it
      shop.fx:6:26: save passed note for it, which breaks its own promise at shop.fx:5:4

    shop.fx:7:4: error: load promises only to throw Timeout, but may write log
      shop.fx:7:32: load calls attempt
      shop.fx:4:19: attempt calls retry, which breaks its own promise at shop.fx:3:4

    shop.fx:8:4: error: page promises to be pure, but may write log
      shop.fx:8:18: page calls save, which breaks its own promise at shop.fx:6:4

    6 functions, 0 promises kept, 5 broken, 0 warnings
    """
  expect_report("shop.fx", text, 1, expected)
}

test "a function's own callbacks throw only what its error's condition says" with scenarios {
  text = """
    resource log
    exception Timeout, Busy
    fn guard(job) only call job \{ try \{ job() } catch Timeout \{ write log } catch Busy \{ write log } }
    fn slow() pure \{ guard(fn \{ throw Timeout }) }
    fn full() pure \{ guard(fn \{ throw Busy }) }
    fn any(step) only call step \{ guard(step) }
    fn queue(step only throw Busy) only call step \{ guard(step) }
    """
  expected = """
    guard(job): call job catching Timeout or Busy; if job throws Timeout: write log; if job throws Busy: write log
    slow(): write log
    full(): write log
    any(step): call step catching Timeout or Busy; if step throws Timeout: write log; if step throws Busy: write log
    queue(step only throw Busy): call step catching Timeout or Busy; if step throws Timeout: write log; if step throws Busy: write log

    shop.fx:3:4: error: guard promises only to call job, but may write log if job throws Timeout
      shop.fx:3:51: guard catches Timeout
      shop.fx:3:61: guard writes log

    shop.fx:4:4: error: slow promises to be pure, but may write log
      shop.fx:4:18: slow calls guard, which breaks its own promise at shop.fx:3:4

    shop.fx:5:4: error: full promises to be pure, but may write log
      shop.fx:5:18: full calls guard
      shop.fx:3:79: guard catches Busy
      shop.fx:3:86: guard writes log

    shop.fx:6:4: error: any promises only to call step, but may write log if step throws Timeout
      shop.fx:6:31: any calls guard, which breaks its own promise at shop.fx:3:4

    shop.fx:7:4: error: queue promises only to call step, but may write log if step throws Busy
      shop.fx:7:49: queue calls guard
      shop.fx:3:79: guard catches Busy
      shop.fx:3:86: guard writes log

    5 functions, 0 promises kept, 5 broken, 0 warnings, 0 arguments checked, 0 refused
    """
  expect_report("shop.fx", text, 1, expected)
}

test "an argument's chain goes on in the same way, and an error with no condition throws nothing"
    with scenarios {
  text = """
    resource log
    exception Timeout
    fn retry(job) only call job \{ try \{ job() } catch Timeout \{ write log; job() } }
    fn memo(compute pure) \{ compute() }
    fn traced(job) only call job \{ write log; job() }
    fn price() \{ memo(fn \{ retry(fn \{ write log }) }) }
    fn tax() \{ memo(fn \{ traced(fn \{}) }) }
    fn both(step) only call step \{ retry(fn \{ step(); write log }) }
    """
  expected = """
    retry(job): call job catching Timeout; if job throws Timeout: call job, write log
    memo(compute pure): call compute
    traced(job): call job, write log
    price(): write log
    tax(): write log
    both(step): call step catching Timeout, write log; if step throws Timeout: call step

    shop.fx:3:4: error: retry promises only to call job, but may write log if job throws Timeout
      shop.fx:3:51: retry catches Timeout
      shop.fx:3:61: retry writes log

    shop.fx:5:4: error: traced promises only to call job, but may write log
      shop.fx:5:32: traced writes log

    shop.fx:8:4: error: both promises only to call step, but may write log
      shop.fx:8:32: both calls retry
      shop.fx:3:37: retry calls its callback job
      shop.fx:8:51: the block in both writes log

    shop.fx:6:19: error: memo needs compute to be pure, but price passes one that may write log
      shop.fx:6:24: the block in price calls retry
      shop.fx:3:37: retry calls its callback job
      shop.fx:6:35: the block in price writes log

    shop.fx:7:17: error: memo needs compute to be pure, but tax passes one that may write log
      shop.fx:7:22: the block in tax calls traced, which breaks its own promise at shop.fx:5:4

    6 functions, 0 promises kept, 3 broken, 0 warnings, 2 arguments checked, 2 refused
    """
  expect_report("shop.fx", text, 1, expected)
}

test "of errors that would form a circle, the last shows the effect" with scenarios {
  text = """
    resource log
    fn walk(visit) only call visit \{ visit(); again() }
    fn again() pure \{ start() }
    fn start() pure \{ walk(fn \{ write log }) }
    """
  expected = """
    walk(visit): call visit, write log
    again(): write log
    start(): write log

    shop.fx:2:4: error: walk promises only to call visit, but may write log
      shop.fx:2:43: walk calls again, which breaks its own promise at shop.fx:3:4

    shop.fx:3:4: error: again promises to be pure, but may write log
      shop.fx:3:19: again calls start, which breaks its own promise at shop.fx:4:4

    shop.fx:4:4: error: start promises to be pure, but may write log
      shop.fx:4:19: start calls walk
      shop.fx:2:34: walk calls its callback visit
      shop.fx:4:29: the block in start writes log

    3 functions, 0 promises kept, 3 broken, 0 warnings
    """
  expect_report("shop.fx", text, 1, expected)
}

test "a chain stops only if every choice of exceptions meets the other condition" with scenarios {
  text = """
    resource log
    exception Busy, Timeout
    fn retry(job) only call job \{ try \{ job() } catch Timeout \{ note() } }
    fn note() \{ write log }
    fn some(step) only call step \{
      try \{ step() } catch Busy, Timeout \{ retry(fn \{ write log; step() }) }
    }
    fn all(step) only call step \{
      try \{ step() } catch Busy, Timeout \{ retry(fn \{ write log; try \{ step() } catch Busy \{ throw Timeout } }) }
    }
    """
  expected = """
    retry(job): call job catching Timeout; if job throws Timeout: write log
    note(): write log
    some(step): call step catching Busy or Timeout; if step throws Busy or Timeout: call step catching Timeout, write log
    all(step): call step catching Busy or Timeout; if step throws Busy or Timeout: write log

    shop.fx:3:4: error: retry promises only to call job, but may write log if job throws Timeout
      shop.fx:3:51: retry catches Timeout
      shop.fx:3:61: retry calls note
      shop.fx:4:13: note writes log

    shop.fx:5:4: error: some promises only to call step, but may write log if step throws Busy or Timeout
      shop.fx:6:24: some catches Busy or Timeout
      shop.fx:6:40: some calls retry
      shop.fx:3:37: retry calls its callback job
      shop.fx:6:51: the block in some writes log

    shop.fx:8:4: error: all promises only to call step, but may write log if step throws Busy or Timeout
      shop.fx:9:24: all catches Busy or Timeout
      shop.fx:9:40: all calls retry, which breaks its own promise at shop.fx:3:4

    4 functions, 0 promises kept, 3 broken, 0 warnings
    """
  expect_report("shop.fx", text, 1, expected)
}

test "an error ends at a limit if its whole chain does, even when it's stopped sooner"
    with scenarios {
  text = """
    resource log
    fn run(job) only call job \{ job(); audit() }
    fn audit() \{ stamp() }
    fn stamp() \{ trace() }
    fn trace() \{ write log }
    fn via(step only write log) pure \{ run(step) }
    fn top() pure \{ via(fn \{ write log }) }
    """
  expected = """
    run(job): call job, write log
    audit(): write log
    stamp(): write log
    trace(): write log
    via(step only write log): call step, write log
    top(): write log

    shop.fx:2:4: error: run promises only to call job, but may write log
      shop.fx:2:36: run calls audit
      shop.fx:3:14: audit calls stamp
      shop.fx:4:14: stamp calls trace
      shop.fx:5:14: trace writes log

    shop.fx:6:4: error: via promises to be pure, but may write log
      shop.fx:6:36: via calls run, which breaks its own promise at shop.fx:2:4

    shop.fx:7:4: error: top promises to be pure, but may write log
      shop.fx:7:17: top calls via
      shop.fx:6:36: via calls run, which breaks its own promise at shop.fx:2:4

    6 functions, 0 promises kept, 3 broken, 0 warnings, 1 argument checked, 0 refused
    """
  expect_report("shop.fx", text, 1, expected)
}
