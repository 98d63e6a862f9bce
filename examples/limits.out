memo(compute pure): call compute
attempt(job only write db, throw DbError, done): call job catching DbError, call done; if job throws DbError: call job
save(): write db, write mail
notify(send only write mail): call send

examples/limits.fx:11:40: error: memo needs compute to be pure, but notify passes one that may write mail
  examples/limits.fx:11:40: notify passed its own callback send for it
  examples/limits.fx:11:21: send is allowed to write mail

4 functions, 1 promise kept, 0 broken, 0 warnings, 2 arguments checked, 1 refused
