resource disk, log
exception Error
exception IoError, Timeout, BadPrice extends Error
exception DiskFull extends IoError

extern fn write_file() may write disk, throw IoError

fn each(action) only call action { action() }
fn retry(job) {
  try { job() } catch Timeout { write log; job() }
}

fn parse_price() { throw BadPrice }
fn save_cache() {
  try { write_file() } catch IoError {} catch DiskFull {}
}
fn look_up_tax() { save_cache() }

fn subtotal() pure {
  try { retry(fn { each(parse_price) }) } catch Error {}
}
fn total() pure {
  each(fn { look_up_tax() })
}
