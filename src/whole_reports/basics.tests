// What the command prints for signatures, warnings and chains that don't stop.
import server/scenarios
import ../helpers { expect_report }

test "a nested helper that may throw any of 1,000 exceptions" with scenarios {
  names = List.filled_by(1000, id => "E{id}")
  text = """
    resource db
    exception Error
    exception {names.join(", ")} extends Error
    extern fn rollback() may write db, throw Error
    fn tx(job) \{ try \{ job() } catch Error \{ rollback(); rethrow } }
    fn order(job) \{ tx(fn \{ tx(job) }) }
    """
  effects = "write db, throw Error, throw {names.join(", throw ")}"
  expected = """
    rollback(): {effects}
    tx(job): call job; if job throws Error: {effects}
    order(job): call job; if job throws Error: {effects}

    3 functions, 0 promises kept, 0 broken, 0 warnings
    """
  expect_report("shop.fx", text, 0, expected)
}
