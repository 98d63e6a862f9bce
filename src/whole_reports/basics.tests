// What the command prints for signatures, warnings and chains that don't stop.
import server/scenarios
import ../helpers { expect_report }

test "a nested helper that may throw any of 1,000 exceptions" with scenarios {
  names = List.filled_by(1000, id => "E{id}")
  text = """
    resource db
    exception Error
    exception {names.join(", ")} extends Error
    extern fn rollback() may write db, throw Error
    fn tx(job) \{ try \{ job() } catch Error \{ rollback(); rethrow } }
    fn order(job) \{ tx(fn \{ tx(job) }) }
    """
  effects = "write db, throw Error, throw {names.join(", throw ")}"
  expected = """
    rollback(): {effects}
    tx(job): call job; if job throws Error: {effects}
    order(job): call job; if job throws Error: {effects}

    3 functions, 0 promises kept, 0 broken, 0 warnings
    """
  expect_report("shop.fx", text, 0, expected)
}

test "the way to a callback is spelled out only once" with scenarios {
  text = """
    resource log
    fn once(g) \{ g() }
    fn twice(g) \{ once(fn \{ once(g) }) }
    fn four(g) \{ twice(fn \{ twice(g) }) }
    fn top() pure \{ four(fn \{ write log }) }
    """
  expected = """
    once(g): call g
    twice(g): call g
    four(g): call g
    top(): write log

    shop.fx:5:4: error: top promises to be pure, but may write log
      shop.fx:5:17: top calls four
      shop.fx:4:14: four calls twice
      shop.fx:3:15: twice calls once
      shop.fx:2:14: once calls its callback g
      shop.fx:3:25: the block in twice calls once
      shop.fx:2:14: once calls its callback g
      shop.fx:3:30: twice passed its own callback g for it
      shop.fx:4:25: the block in four calls twice
      shop.fx:3:15: twice goes on to the callback g, as above
      shop.fx:4:31: four passed its own callback g for it
      shop.fx:5:27: the block in top writes log

    4 functions, 0 promises kept, 1 broken, 0 warnings
    """
  expect_report("shop.fx", text, 1, expected)
}

test "a rethrow leaves a hole in what's caught, and each warning has its reason" with scenarios {
  text = """
    resource db, log
    exception Error
    exception Io, Timeout extends Error
    exception Missing extends Io
    extern fn load() may read db, throw Io
    fn guard(job) \{ try \{ job() } catch Missing \{ rethrow } catch Io \{ write log } }
    fn open() only read db, write log, throw Missing \{ guard(load) }
    fn quiet() only read db \{ try \{ load() } catch Error \{} catch Missing, Timeout \{} }
    """
  expected = """
    load(): read db, throw Io, throw Missing
    guard(job): call job catching Io (not Missing); if job throws Io (not Missing): write log
    open(): read db, write log, throw Missing
    quiet(): read db

    shop.fx:8:63: warning: `catch Missing` in quiet catches nothing, since an earlier handler gets there first
    shop.fx:8:72: warning: `catch Timeout` in quiet catches nothing, since its try block can't throw that

    4 functions, 2 promises kept, 0 broken, 2 warnings
    """
  expect_report("shop.fx", text, 0, expected)
}

test "a chain for `may call` is whole, and an error may have two conditions" with scenarios {
  text = """
    resource log
    exception Timeout
    extern fn spawn(task) may call task
    fn run(job) pure \{ spawn(job) }
    fn relay(job) pure \{ run(job) }
    fn either(first, second) only call first, call second \{
      try \{ first() } catch Timeout \{ try \{ second() } catch Timeout \{ write log } }
    }
    fn spare() pure \{ either(fn \{ throw Timeout }, fn \{}) }
    """
  expected = """
    spawn(task): call task
    run(job): call job
    relay(job): call job
    either(first, second): call first catching Timeout; if first throws Timeout: call second catching Timeout; if first throws Timeout and second throws Timeout: write log
    spare(): pure

    shop.fx:4:4: error: run promises to be pure, but may call job
      shop.fx:4:20: run calls spawn
      shop.fx:3:32: spawn is declared to call its callback task
      shop.fx:4:26: run passed its own callback job for it

    shop.fx:5:4: error: relay promises to be pure, but may call job
      shop.fx:5:22: relay calls run
      shop.fx:4:20: run calls spawn
      shop.fx:3:32: spawn is declared to call its callback task
      shop.fx:4:26: run passed its own callback job for it
      shop.fx:5:26: relay passed its own callback job for it

    shop.fx:6:4: error: either promises only to call first, call second, but may write log if first throws Timeout and second throws Timeout
      shop.fx:7:25: either catches Timeout
      shop.fx:7:58: either catches Timeout
      shop.fx:7:68: either writes log

    5 functions, 1 promise kept, 3 broken, 0 warnings
    """
  expect_report("shop.fx", text, 1, expected)
}
