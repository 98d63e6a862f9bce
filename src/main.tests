// These tests run the real main on a simulated machine.
import server/scenarios { CommandResult, run_command, start_command, write_file }

const small = `resource log fn f() { write log }`

fn with_tool(scene: fn()) {
  scenarios.run(main, autostart: false, files: [("in", small)], scene)
}

test "the program comes from a file or from standard input" with scenarios {
  with_tool(() => {
    expected = CommandResult {
      stdout: "f(): write log\n\n1 function, 0 promises kept, 0 broken, 0 warnings\n",
    }

    expect run_command("in") == expected
    expect run_command("-", input: small) == expected
    expect run_command("", input: small) == expected
    expect run_command("--help").stdout.contains("usage")
  })
}

test "a broken promise gives exit code 1, and a warning doesn't" with scenarios {
  with_tool(() => {
    expect run_command("", input: `resource log fn f() pure { write log }`).exit_code == 1
    expect run_command("", input: `fn f() pure {}`).exit_code == 0
    expect run_command("", input: `exception E fn f() { try {} catch E {} }`).exit_code == 0
    expect run_command("", input: "")
      == CommandResult { stdout: "0 functions, 0 promises kept, 0 broken, 0 warnings\n" }
  })
}

test "a comment ends at a carriage return, and hides nothing after it" with scenarios {
  with_tool(() => {
    outcome = run_command("", input: "// note\rresource log\rfn f() pure \{ write log }\r")
    expect outcome.exit_code == 1 and outcome.stdout.contains("<stdin>:3:15: f writes log")
  })
}

test "bad input gets a message, exit code 2 and no verdict" with scenarios {
  with_tool(() => {
    expect run_command("x")
      == CommandResult { exit_code: 2, stderr: "effects: \"x\": no such file or folder\n" }
    expect run_command("", input: "fn f() \{\n  g()\n}")
      == CommandResult { exit_code: 2, stderr: "<stdin>:2:3: error: no function is named `g`\n" }
    write_file("latin", concat(["\n// caf", [u8(0xE9)]]))
    expect run_command("latin")
      == CommandResult { exit_code: 2, stderr: "latin:2:7: error: the file isn't UTF-8\n" }
  })
}

// Returns the message for a file that has a byte that isn't UTF-8 in place of each `?`.
fn complaint_about(text: Str) -> Text {
  write_file("f", text.bytes.map(byte => if byte == '?' { u8(0xE9) } else { byte }))
  outcome = run_command("f")
  expect outcome.exit_code == 2 and outcome.stdout == ""
  outcome.stderr.trim_end()
}

test "only the first mistake is reported, of whatever kind" with scenarios {
  with_tool(() => {
    expect complaint_about("fn z() \{ nope() }\nresource a, a")
      == "f:1:10: error: no function is named `nope`"
    expect complaint_about("resource a, a\n// caf?")
      == "f:1:13: error: `a` is already the name of another resource"
    expect complaint_about("resource ,\n// caf?") == "f:1:10: error: expected a name, but found `,`"
    expect complaint_about("// caf?\nresource a, a") == "f:1:7: error: the file isn't UTF-8"
    expect complaint_about("// ???\n)") == "f:1:4: error: the file isn't UTF-8"
    expect complaint_about("resource caf?") == "f:1:13: error: the file isn't UTF-8"
  })
}

test "a mistake of grammar comes before any in the names" with scenarios {
  with_tool(() => {
    expect complaint_about("fn z() \{ later() }\n)\nfn later() \{}")
      == "f:2:1: error: expected `resource`, `exception`, `extern` or `fn`, but found `)`"
    expect complaint_about("resource a, a\nfn )") == "f:2:4: error: expected a name, but found `)`"
  })
}

test "a wrong option gets exit code 2 and no verdict" with scenarios {
  with_tool(() => {
    outcome = run_command("--nope in")
    expect outcome.exit_code == 2 and outcome.stdout == "" and outcome.stderr.contains("--nope")
  })
}

test "a reader that goes away ends the tool with 141" with scenarios {
  with_tool(() => {
    process = start_command("in")
    process.close_output()
    expect process.wait_for_exit(1m) == 141
  })
}

const shop: [u8] = embed "../examples/shop.fx"
const shop_report: [u8] = embed "../examples/shop.out"

test "the example in README.md" with scenarios {
  with_tool(() => {
    write_file("examples/shop.fx", shop)
    expect run_command("examples/shop.fx")
      == CommandResult { exit_code: 1, stdout: shop_report.utf8_lossy() }
  })
}

// Checks a file with this name, and expects the exit code and the report.
fn expect_report(name: Str, text: Str, exit_code: Int, report_text: Str) {
  with_tool(() => {
    write_file(name, "{text}\n")
    expect run_command(name) == CommandResult { exit_code, stdout: "{report_text}\n" }
  })
}

test "a refused argument gets a chain and exit code 1" with scenarios {
  text = """
    resource cache, net
    extern fn http_get() may read net
    fn memo(compute pure) only read cache, write cache \{ read cache; compute(); write cache }
    fn square() \{}
    fn area() \{ memo(square) }
    fn rate() \{ memo(fn \{ http_get() }) }
    """
  expected = """
    http_get(): read net
    memo(compute pure): call compute, read cache, write cache
    square(): pure
    area(): read cache, write cache
    rate(): read cache, read net, write cache

    memo.fx:6:18: error: memo needs compute to be pure, but rate passes one that may read net
      memo.fx:6:23: the block in rate calls http_get
      memo.fx:2:26: http_get is declared to read net

    5 functions, 1 promise kept, 0 broken, 0 warnings, 2 arguments checked, 1 refused
    """
  expect_report("memo.fx", text, 1, expected)
}

test "arguments within their limits are accepted" with scenarios {
  text = """
    resource db, log
    exception Error
    exception DbError, BadInput extends Error
    exception Deadlock extends DbError
    extern fn sort(compare pure) may call compare
    fn attempt(job only write db,throw DbError, done) only write db, call done \{
      try \{ job() } catch DbError \{ attempt(job, done) }
      done()
    }
    fn nothing() \{}
    fn save() \{ attempt(fn \{ write db; throw Deadlock }, fn \{ write log }) }
    fn dry_run() pure \{ attempt(nothing, nothing) }
    fn rank() pure \{ sort(fn \{ try \{ throw BadInput } catch Error \{} }) }
    """
  expected = """
    sort(compare pure): call compare
    attempt(job only write db, throw DbError, done): call job catching DbError, call done
    nothing(): pure
    save(): write db, write log
    dry_run(): pure
    rank(): pure

    6 functions, 3 promises kept, 0 broken, 0 warnings, 4 arguments checked, 0 refused
    """
  expect_report("within.fx", text, 0, expected)
}

test "an argument is checked even if it's never called, caught outside or never reached"
    with scenarios {
  text = """
    resource log
    exception Error
    exception Timeout extends Error
    fn keep(later only throw Timeout) \{}
    fn guard(job pure) \{ job() }
    fn fail() \{ throw Error }
    fn never_called() pure \{ keep(fail) }
    fn caught_outside() pure \{ try \{ guard(fn \{ throw Timeout }) } catch Timeout \{} }
    fn never_reached() pure \{ try \{} catch Error \{ guard(fn \{ write log }) } }
    """
  expected = """
    keep(later only throw Timeout): pure
    guard(job pure): call job
    fail(): throw Error
    never_called(): pure
    caught_outside(): pure
    never_reached(): pure

    excuses.fx:9:40: warning: `catch Error` in never_reached catches nothing, since its try block can't throw that

    excuses.fx:7:31: error: keep needs later only to throw Timeout, but never_called passes one that may throw Error
      excuses.fx:7:31: never_called passed fail for it
      excuses.fx:6:13: fail throws Error

    excuses.fx:8:40: error: guard needs job to be pure, but caught_outside passes one that may throw Timeout
      excuses.fx:8:45: the block in caught_outside throws Timeout

    excuses.fx:9:54: error: guard needs job to be pure, but never_reached passes one that may write log
      excuses.fx:9:59: the block in never_reached writes log

    6 functions, 3 promises kept, 0 broken, 1 warning, 3 arguments checked, 3 refused
    """
  expect_report("excuses.fx", text, 1, expected)
}

test "a callback that's passed on may do whatever its own limit allows" with scenarios {
  text = """
    resource db, mail
    fn transaction(body only write db, read db) \{ body() }
    fn narrow(query only read db) \{ transaction(query) }
    fn wide(step only write db, write mail) \{ transaction(step) }
    fn open(action) only call action \{ transaction(fn \{ action() }) }
    """
  expected = """
    transaction(body only write db, read db): call body
    narrow(query only read db): call query
    wide(step only write db, write mail): call step
    open(action): call action

    onward.fx:4:55: error: transaction needs body only to write db, read db, but wide passes one that may write mail
      onward.fx:4:55: wide passed its own callback step for it
      onward.fx:4:29: step is allowed to write mail

    onward.fx:5:48: error: transaction needs body only to write db, read db, but open passes one that may call action
      onward.fx:5:53: the block in open calls open's callback action

    4 functions, 1 promise kept, 0 broken, 0 warnings, 3 arguments checked, 2 refused
    """
  expect_report("onward.fx", text, 1, expected)
}

test "promises and handlers are judged within the function's own limits" with scenarios {
  text = """
    resource log
    exception IoError, BadInput
    exception Timeout extends IoError
    fn quiet(job only throw IoError) pure \{
      try \{ job() } catch IoError \{} catch BadInput \{ write log }
    }
    fn leaky(job only write log, throw IoError) only write log \{ job() }
    fn open(job only write log, throw IoError) only call job \{ job() }
    fn noisy(job only throw Timeout) pure \{ try \{ job() } catch Timeout \{ write log } }
    """
  expected = """
    quiet(job only throw IoError): call job catching IoError or BadInput; if job throws BadInput: write log
    leaky(job only write log, throw IoError): call job
    open(job only write log, throw IoError): call job
    noisy(job only throw Timeout): call job catching Timeout; if job throws Timeout: write log

    inside.fx:5:40: warning: `catch BadInput` in quiet catches nothing, since its try block can't throw that

    inside.fx:7:4: error: leaky promises only to write log, but may throw IoError, throw Timeout
      inside.fx:7:62: leaky calls its callback job
      inside.fx:7:30: job is allowed to throw IoError, Timeout

    inside.fx:9:4: error: noisy promises to be pure, but may write log if job throws Timeout
      inside.fx:9:61: noisy catches Timeout
      inside.fx:9:71: noisy writes log

    4 functions, 2 promises kept, 2 broken, 1 warning, 0 arguments checked, 0 refused
    """
  expect_report("inside.fx", text, 1, expected)
}

test "broken promises come before refused arguments" with scenarios {
  text = """
    resource log
    exception Timeout
    fn memo(compute pure) pure \{ compute() }
    fn cached(fetch only throw Timeout) \{ memo(fn \{ try \{ fetch() } catch Timeout \{ write log } }) }
    fn total() pure \{ memo(fn \{ write log }) }
    """
  expected = """
    memo(compute pure): call compute
    cached(fetch only throw Timeout): call fetch catching Timeout; if fetch throws Timeout: write log
    total(): write log

    both.fx:5:4: error: total promises to be pure, but may write log
      both.fx:5:19: total calls memo
      both.fx:3:30: memo calls its callback compute
      both.fx:5:29: the block in total writes log

    both.fx:4:44: error: memo needs compute to be pure, but cached passes one that may write log if fetch throws Timeout
      both.fx:4:71: the block in cached catches Timeout
      both.fx:4:81: the block in cached writes log

    both.fx:5:24: error: memo needs compute to be pure, but total passes one that may write log
      both.fx:5:29: the block in total writes log

    3 functions, 1 promise kept, 1 broken, 0 warnings, 2 arguments checked, 2 refused
    """
  expect_report("both.fx", text, 1, expected)
}

test "an extern function's parameter may have a limit" with scenarios {
  text = """
    extern fn sort(compare pure) may call compare
    fn rank(order pure) pure \{ sort(order) }
    """
  expected = """
    sort(compare pure): call compare
    rank(order pure): call order

    2 functions, 1 promise kept, 0 broken, 0 warnings, 1 argument checked, 0 refused
    """
  expect_report("one.fx", text, 0, expected)
}

test "`call` in a limit is a mistake" with scenarios {
  text = """
    exception Timeout
    fn retry(job only throw Timeout) \{ job() }
    fn both(first, second only call first) \{ first(); second() }
    """
  with_tool(() => {
    expect complaint_about(text)
      == "f:3:28: error: expected `read`, `write` or `throw`, but found the keyword `call`"
  })
}

test "nested broken promises show the way to a cause once" with scenarios {
  text = """
    resource cache, net
    extern fn fetch() may read net
    fn rate() \{ read cache; fetch(); write cache }
    fn line_total() pure \{ rate() }
    fn subtotal() pure \{ line_total() }
    fn total() pure \{ subtotal() }
    """
  expected = """
    fetch(): read net
    rate(): read cache, read net, write cache
    line_total(): read cache, read net, write cache
    subtotal(): read cache, read net, write cache
    total(): read cache, read net, write cache

    shop.fx:4:4: error: line_total promises to be pure, but may read cache
      shop.fx:4:24: line_total calls rate
      shop.fx:3:13: rate reads cache

    shop.fx:4:4: error: line_total promises to be pure, but may write cache
      shop.fx:4:24: line_total calls rate
      shop.fx:3:34: rate writes cache

    shop.fx:4:4: error: line_total promises to be pure, but may read net
      shop.fx:4:24: line_total calls rate
      shop.fx:3:25: rate calls fetch
      shop.fx:2:23: fetch is declared to read net

    shop.fx:5:4: error: subtotal promises to be pure, but may read cache, write cache, read net
      shop.fx:5:22: subtotal calls line_total, which breaks its own promise at shop.fx:4:4

    shop.fx:6:4: error: total promises to be pure, but may read cache, write cache, read net
      shop.fx:6:19: total calls subtotal, which breaks its own promise at shop.fx:5:4

    5 functions, 0 promises kept, 3 broken, 0 warnings
    """
  expect_report("shop.fx", text, 1, expected)
}

test "a chain goes through a function with no promise, and stops at a later error" with scenarios {
  text = """
    resource disk
    fn page() pure \{ body() }
    fn body() \{ footer() }
    fn footer() pure \{ stamp() }
    fn stamp() \{ read disk }
    """
  expected = """
    page(): read disk
    body(): read disk
    footer(): read disk
    stamp(): read disk

    shop.fx:2:4: error: page promises to be pure, but may read disk
      shop.fx:2:18: page calls body
      shop.fx:3:13: body calls footer, which breaks its own promise at shop.fx:4:4

    shop.fx:4:4: error: footer promises to be pure, but may read disk
      shop.fx:4:20: footer calls stamp
      shop.fx:5:14: stamp reads disk

    4 functions, 0 promises kept, 2 broken, 0 warnings
    """
  expect_report("shop.fx", text, 1, expected)
}

test "a chain goes through a promise that's kept, or broken for other effects" with scenarios {
  text = """
    resource db, log, mail
    fn audit() only write log \{ write log }
    fn save() only write db, write log \{ write db; audit(); write mail }
    fn preview() pure \{ save() }
    """
  expected = """
    audit(): write log
    save(): write db, write log, write mail
    preview(): write db, write log, write mail

    shop.fx:3:4: error: save promises only to write db, write log, but may write mail
      shop.fx:3:57: save writes mail

    shop.fx:4:4: error: preview promises to be pure, but may write db
      shop.fx:4:21: preview calls save
      shop.fx:3:38: save writes db

    shop.fx:4:4: error: preview promises to be pure, but may write mail
      shop.fx:4:21: preview calls save, which breaks its own promise at shop.fx:3:4

    shop.fx:4:4: error: preview promises to be pure, but may write log
      shop.fx:4:21: preview calls save
      shop.fx:3:48: save calls audit
      shop.fx:2:29: audit writes log

    3 functions, 1 promise kept, 2 broken, 0 warnings
    """
  expect_report("shop.fx", text, 1, expected)
}

test "a chain stops at a function that's passed, or called in a block" with scenarios {
  text = """
    resource net
    fn each(action) only call action \{ action() }
    fn price() pure \{ read net; write net }
    fn by_name() pure \{ each(price) }
    fn by_block() pure \{ each(fn \{ price() }) }
    """
  expected = """
    each(action): call action
    price(): read net, write net
    by_name(): read net, write net
    by_block(): read net, write net

    shop.fx:3:4: error: price promises to be pure, but may read net
      shop.fx:3:19: price reads net

    shop.fx:3:4: error: price promises to be pure, but may write net
      shop.fx:3:29: price writes net

    shop.fx:4:4: error: by_name promises to be pure, but may read net, write net
      shop.fx:4:21: by_name calls each
      shop.fx:2:36: each calls its callback action
      shop.fx:4:26: by_name passed price for it, which breaks its own promise at shop.fx:3:4

    shop.fx:5:4: error: by_block promises to be pure, but may read net, write net
      shop.fx:5:22: by_block calls each
      shop.fx:2:36: each calls its callback action
      shop.fx:5:32: the block in by_block calls price, which breaks its own promise at shop.fx:3:4

    4 functions, 1 promise kept, 3 broken, 0 warnings
    """
  expect_report("shop.fx", text, 1, expected)
}

test "a refused argument's chain stops too" with scenarios {
  text = """
    resource cache, clock, net
    fn memo(compute pure) \{ read cache; compute() }
    fn rate() pure \{ read clock; read net }
    fn convert() \{ memo(rate) }
    """
  expected = """
    memo(compute pure): call compute, read cache
    rate(): read clock, read net
    convert(): read cache, read clock, read net

    shop.fx:3:4: error: rate promises to be pure, but may read clock
      shop.fx:3:18: rate reads clock

    shop.fx:3:4: error: rate promises to be pure, but may read net
      shop.fx:3:30: rate reads net

    shop.fx:4:21: error: memo needs compute to be pure, but convert passes one that may read clock, read net
      shop.fx:4:21: convert passed rate for it, which breaks its own promise at shop.fx:3:4

    3 functions, 0 promises kept, 1 broken, 0 warnings, 1 argument checked, 1 refused
    """
  expect_report("shop.fx", text, 1, expected)
}

test "a chain for several exceptions stops only where they're all reported" with scenarios {
  text = """
    exception IoError
    exception Timeout extends IoError
    extern fn fetch() may throw IoError
    fn some() only throw Timeout \{ fetch() }
    fn none() pure \{ fetch() }
    fn left() pure \{ some() }
    fn right() pure \{ none() }
    fn careful() pure \{ try \{ none() } catch Timeout \{} }
    """
  expected = """
    fetch(): throw IoError, throw Timeout
    some(): throw IoError, throw Timeout
    none(): throw IoError, throw Timeout
    left(): throw IoError, throw Timeout
    right(): throw IoError, throw Timeout
    careful(): throw IoError

    shop.fx:4:4: error: some promises only to throw Timeout, but may throw IoError
      shop.fx:4:32: some calls fetch
      shop.fx:3:23: fetch is declared to throw IoError

    shop.fx:5:4: error: none promises to be pure, but may throw IoError, throw Timeout
      shop.fx:5:18: none calls fetch
      shop.fx:3:23: fetch is declared to throw IoError, Timeout

    shop.fx:6:4: error: left promises to be pure, but may throw IoError, throw Timeout
      shop.fx:6:18: left calls some
      shop.fx:4:32: some calls fetch
      shop.fx:3:23: fetch is declared to throw IoError, Timeout

    shop.fx:7:4: error: right promises to be pure, but may throw IoError, throw Timeout
      shop.fx:7:19: right calls none, which breaks its own promise at shop.fx:5:4

    shop.fx:8:4: error: careful promises to be pure, but may throw IoError
      shop.fx:8:27: careful calls none, which breaks its own promise at shop.fx:5:4

    6 functions, 0 promises kept, 5 broken, 0 warnings
    """
  expect_report("shop.fx", text, 1, expected)
}

test "errors that become one keep their condition" with scenarios {
  text = """
    resource clock, log
    exception Timeout
    fn note() pure \{ read clock; write log }
    fn retry(job) only call job \{ try \{ job() } catch Timeout \{ note() } }
    """
  expected = """
    note(): read clock, write log
    retry(job): call job catching Timeout; if job throws Timeout: read clock, write log

    shop.fx:3:4: error: note promises to be pure, but may read clock
      shop.fx:3:18: note reads clock

    shop.fx:3:4: error: note promises to be pure, but may write log
      shop.fx:3:30: note writes log

    shop.fx:4:4: error: retry promises only to call job, but may read clock, write log if job throws Timeout
      shop.fx:4:51: retry catches Timeout
      shop.fx:4:61: retry calls note, which breaks its own promise at shop.fx:3:4

    2 functions, 0 promises kept, 2 broken, 0 warnings
    """
  expect_report("shop.fx", text, 1, expected)
}

test "errors that stop at different functions stay apart" with scenarios {
  text = """
    resource disk, log, net
    fn load() pure \{ read disk; write net }
    fn trace() pure \{ write log }
    fn start() pure \{ load(); trace() }
    """
  expected = """
    load(): read disk, write net
    trace(): write log
    start(): read disk, write log, write net

    shop.fx:2:4: error: load promises to be pure, but may read disk
      shop.fx:2:18: load reads disk

    shop.fx:2:4: error: load promises to be pure, but may write net
      shop.fx:2:29: load writes net

    shop.fx:3:4: error: trace promises to be pure, but may write log
      shop.fx:3:19: trace writes log

    shop.fx:4:4: error: start promises to be pure, but may read disk, write net
      shop.fx:4:19: start calls load, which breaks its own promise at shop.fx:2:4

    shop.fx:4:4: error: start promises to be pure, but may write log
      shop.fx:4:27: start calls trace, which breaks its own promise at shop.fx:3:4

    3 functions, 0 promises kept, 3 broken, 0 warnings
    """
  expect_report("shop.fx", text, 1, expected)
}

test "a chain goes on past an error whose condition its callbacks don't meet" with scenarios {
  text = """
    resource log
    exception Timeout
    fn retry(job) only call job \{ try \{ job() } catch Timeout \{ write log; job() } }
    fn save() pure \{ retry(fn \{ write log }) }
    fn load() only throw Timeout \{ retry(fn \{ throw Timeout }) }
    """
  expected = """
    retry(job): call job catching Timeout; if job throws Timeout: call job, write log
    save(): write log
    load(): write log, throw Timeout

    shop.fx:3:4: error: retry promises only to call job, but may write log if job throws Timeout
      shop.fx:3:51: retry catches Timeout
      shop.fx:3:61: retry writes log

    shop.fx:4:4: error: save promises to be pure, but may write log
      shop.fx:4:18: save calls retry
      shop.fx:3:37: retry calls its callback job
      shop.fx:4:29: the block in save writes log

    shop.fx:5:4: error: load promises only to throw Timeout, but may write log
      shop.fx:5:32: load calls retry, which breaks its own promise at shop.fx:3:4

    3 functions, 0 promises kept, 3 broken, 0 warnings
    """
  expect_report("shop.fx", text, 1, expected)
}

test "a chain goes on past an error that ends at a limit" with scenarios {
  text = """
    resource log
    fn apply(f only write log) pure \{ f() }
    fn note() \{ write log }
    fn total() pure \{ apply(note) }
    fn wide(step only write log) pure \{ apply(step) }
    """
  expected = """
    apply(f only write log): call f
    note(): write log
    total(): write log
    wide(step only write log): call step

    shop.fx:2:4: error: apply promises to be pure, but may write log
      shop.fx:2:35: apply calls its callback f
      shop.fx:2:17: f is allowed to write log

    shop.fx:4:4: error: total promises to be pure, but may write log
      shop.fx:4:19: total calls apply
      shop.fx:2:35: apply calls its callback f
      shop.fx:4:25: total passed note for it
      shop.fx:3:13: note writes log

    shop.fx:5:4: error: wide promises to be pure, but may write log
      shop.fx:5:37: wide calls apply
      shop.fx:2:35: apply calls its callback f
      shop.fx:5:43: wide passed its own callback step for it
      shop.fx:5:19: step is allowed to write log

    4 functions, 0 promises kept, 3 broken, 0 warnings, 2 arguments checked, 0 refused
    """
  expect_report("shop.fx", text, 1, expected)
}

test "a callback counts however it's passed on, and a chain may stop later" with scenarios {
  text = """
    resource log
    exception Timeout
    fn retry(job) only call job \{ try \{ job() } catch Timeout \{ write log; job() } }
    fn attempt(job) \{ retry(job) }
    fn note() pure \{ write log }
    fn save() pure \{ attempt(note) }
    fn load() only throw Timeout \{ attempt(fn \{ throw Timeout }) }
    fn page() pure \{ save() }
    """
  expected = """
    retry(job): call job catching Timeout; if job throws Timeout: call job, write log
    attempt(job): call job catching Timeout; if job throws Timeout: call job, write log
    note(): write log
    save(): write log
    load(): write log, throw Timeout
    page(): write log

    shop.fx:3:4: error: retry promises only to call job, but may write log if job throws Timeout
      shop.fx:3:51: retry catches Timeout
      shop.fx:3:61: retry writes log

    shop.fx:5:4: error: note promises to be pure, but may write log
      shop.fx:5:18: note writes log

    shop.fx:6:4: error: save promises to be pure, but may write log
      shop.fx:6:18: save calls attempt
      shop.fx:4:19: attempt calls retry
      shop.fx:3:37: retry calls its callback job
      shop.fx:4:25: attempt passed its own callback job for it
      shop.fx:6:26: save passed note for it, which breaks its own promise at shop.fx:5:4

    shop.fx:7:4: error: load promises only to throw Timeout, but may write log
      shop.fx:7:32: load calls attempt
      shop.fx:4:19: attempt calls retry, which breaks its own promise at shop.fx:3:4

    shop.fx:8:4: error: page promises to be pure, but may write log
      shop.fx:8:18: page calls save, which breaks its own promise at shop.fx:6:4

    6 functions, 0 promises kept, 5 broken, 0 warnings
    """
  expect_report("shop.fx", text, 1, expected)
}

test "a function's own callbacks throw only what its error's condition says" with scenarios {
  text = """
    resource log
    exception Timeout, Busy
    fn guard(job) only call job \{ try \{ job() } catch Timeout \{ write log } catch Busy \{ write log } }
    fn slow() pure \{ guard(fn \{ throw Timeout }) }
    fn full() pure \{ guard(fn \{ throw Busy }) }
    fn any(step) only call step \{ guard(step) }
    fn queue(step only throw Busy) only call step \{ guard(step) }
    """
  expected = """
    guard(job): call job catching Timeout or Busy; if job throws Timeout: write log; if job throws Busy: write log
    slow(): write log
    full(): write log
    any(step): call step catching Timeout or Busy; if step throws Timeout: write log; if step throws Busy: write log
    queue(step only throw Busy): call step catching Timeout or Busy; if step throws Timeout: write log; if step throws Busy: write log

    shop.fx:3:4: error: guard promises only to call job, but may write log if job throws Timeout
      shop.fx:3:51: guard catches Timeout
      shop.fx:3:61: guard writes log

    shop.fx:4:4: error: slow promises to be pure, but may write log
      shop.fx:4:18: slow calls guard, which breaks its own promise at shop.fx:3:4

    shop.fx:5:4: error: full promises to be pure, but may write log
      shop.fx:5:18: full calls guard
      shop.fx:3:79: guard catches Busy
      shop.fx:3:86: guard writes log

    shop.fx:6:4: error: any promises only to call step, but may write log if step throws Timeout
      shop.fx:6:31: any calls guard, which breaks its own promise at shop.fx:3:4

    shop.fx:7:4: error: queue promises only to call step, but may write log if step throws Busy
      shop.fx:7:49: queue calls guard
      shop.fx:3:79: guard catches Busy
      shop.fx:3:86: guard writes log

    5 functions, 0 promises kept, 5 broken, 0 warnings, 0 arguments checked, 0 refused
    """
  expect_report("shop.fx", text, 1, expected)
}

test "an argument's chain goes on in the same way, and an error with no condition throws nothing"
    with scenarios {
  text = """
    resource log
    exception Timeout
    fn retry(job) only call job \{ try \{ job() } catch Timeout \{ write log; job() } }
    fn memo(compute pure) \{ compute() }
    fn traced(job) only call job \{ write log; job() }
    fn price() \{ memo(fn \{ retry(fn \{ write log }) }) }
    fn tax() \{ memo(fn \{ traced(fn \{}) }) }
    fn both(step) only call step \{ retry(fn \{ step(); write log }) }
    """
  expected = """
    retry(job): call job catching Timeout; if job throws Timeout: call job, write log
    memo(compute pure): call compute
    traced(job): call job, write log
    price(): write log
    tax(): write log
    both(step): call step catching Timeout, write log; if step throws Timeout: call step

    shop.fx:3:4: error: retry promises only to call job, but may write log if job throws Timeout
      shop.fx:3:51: retry catches Timeout
      shop.fx:3:61: retry writes log

    shop.fx:5:4: error: traced promises only to call job, but may write log
      shop.fx:5:32: traced writes log

    shop.fx:8:4: error: both promises only to call step, but may write log
      shop.fx:8:32: both calls retry
      shop.fx:3:37: retry calls its callback job
      shop.fx:8:51: the block in both writes log

    shop.fx:6:19: error: memo needs compute to be pure, but price passes one that may write log
      shop.fx:6:24: the block in price calls retry
      shop.fx:3:37: retry calls its callback job
      shop.fx:6:35: the block in price writes log

    shop.fx:7:17: error: memo needs compute to be pure, but tax passes one that may write log
      shop.fx:7:22: the block in tax calls traced, which breaks its own promise at shop.fx:5:4

    6 functions, 0 promises kept, 3 broken, 0 warnings, 2 arguments checked, 2 refused
    """
  expect_report("shop.fx", text, 1, expected)
}

test "a nested helper that may throw any of 1,000 exceptions" with scenarios {
  names = List.filled_by(1000, id => "E{id}")
  text = """
    resource db
    exception Error
    exception {names.join(", ")} extends Error
    extern fn rollback() may write db, throw Error
    fn tx(job) \{ try \{ job() } catch Error \{ rollback(); rethrow } }
    fn order(job) \{ tx(fn \{ tx(job) }) }
    """
  effects = "write db, throw Error, throw {names.join(", throw ")}"
  expected = """
    rollback(): {effects}
    tx(job): call job; if job throws Error: {effects}
    order(job): call job; if job throws Error: {effects}

    3 functions, 0 promises kept, 0 broken, 0 warnings
    """
  expect_report("shop.fx", text, 0, expected)
}
