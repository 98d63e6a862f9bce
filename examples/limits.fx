resource db, mail
exception DbError

fn memo(compute pure) pure { compute() }
fn attempt(job only write db, throw DbError, done) {
  try { job() } catch DbError { job() }
  done()
}

fn save() { attempt(fn { write db }, fn { write mail }) }
fn notify(send only write mail) { memo(send) }
