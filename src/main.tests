// Tests the command on a simulated machine: its input, its messages and its exit codes. The tests
// of what it reports are in whole_reports/.
import server/scenarios { CommandResult, run_command, start_command, write_file }

const small = `resource log fn f() { write log }`

fn with_tool(scene: fn()) {
  scenarios.run(main, autostart: false, files: [("in", small)], scene)
}

test "the program comes from a file or from standard input" with scenarios {
  with_tool(() => {
    expected = CommandResult {
      stdout: "f(): write log\n\n1 function, 0 promises kept, 0 broken, 0 warnings\n",
    }

    expect run_command("in") == expected
    expect run_command("-", input: small) == expected
    expect run_command("", input: small) == expected
    expect run_command("--help").stdout.contains("usage")
  })
}

test "a broken promise gives exit code 1, and a warning doesn't" with scenarios {
  with_tool(() => {
    expect run_command("", input: `resource log fn f() pure { write log }`).exit_code == 1
    expect run_command("", input: `fn f() pure {}`).exit_code == 0
    expect run_command("", input: `exception E fn f() { try {} catch E {} }`).exit_code == 0
    expect run_command("", input: "")
      == CommandResult { stdout: "0 functions, 0 promises kept, 0 broken, 0 warnings\n" }
  })
}

test "a comment ends at a carriage return, and hides nothing after it" with scenarios {
  with_tool(() => {
    outcome = run_command("", input: "// note\rresource log\rfn f() pure \{ write log }\r")
    expect outcome.exit_code == 1 and outcome.stdout.contains("<stdin>:3:15: f writes log")
  })
}

test "lines may end with CR LF, and a declaration may come last" with scenarios {
  text = """
    // A parameter hides a function.
    fn show(save) only call save \{ save() } // not the one below
    fn save() \{ write db }
    fn look() pure \{ show(fn \{}) }
    fn keep() only read db \{ show(save) }
    resource db
    """
  expected = """
    show(save): call save
    save(): write db
    look(): pure
    keep(): write db

    <stdin>:5:4: error: keep promises only to read db, but may write db
      <stdin>:5:26: keep calls show
      <stdin>:2:32: show calls its callback save
      <stdin>:5:31: keep passed save for it
      <stdin>:3:13: save writes db

    4 functions, 2 promises kept, 1 broken, 0 warnings
    """
  with_tool(() => {
    expect run_command("-", input: "{text}\n".replace("\n", "\r\n"))
      == CommandResult { exit_code: 1, stdout: "{expected}\n" }
  })
}

test "bad input gets a message, exit code 2 and no verdict" with scenarios {
  with_tool(() => {
    expect run_command("x")
      == CommandResult { exit_code: 2, stderr: "effects: \"x\": no such file or folder\n" }
    expect run_command("", input: "fn f() \{\n  g()\n}")
      == CommandResult { exit_code: 2, stderr: "<stdin>:2:3: error: no function is named `g`\n" }
    write_file("latin", concat(["\n// caf", [u8(0xE9)]]))
    expect run_command("latin")
      == CommandResult { exit_code: 2, stderr: "latin:2:7: error: the file isn't UTF-8\n" }
  })
}

// Returns the message for a file that has a byte that isn't UTF-8 in place of each `?`.
fn complaint_about(text: Str) -> Text {
  write_file("f", text.bytes.map(byte => if byte == '?' { u8(0xE9) } else { byte }))
  outcome = run_command("f")
  expect outcome.exit_code == 2 and outcome.stdout == ""
  outcome.stderr.trim_end()
}

test "only the first mistake is reported, of whatever kind" with scenarios {
  with_tool(() => {
    expect complaint_about("fn z() \{ nope() }\nresource a, a")
      == "f:1:10: error: no function is named `nope`"
    expect complaint_about("resource a, a\n// caf?")
      == "f:1:13: error: `a` is already the name of another resource"
    expect complaint_about("resource ,\n// caf?") == "f:1:10: error: expected a name, but found `,`"
    expect complaint_about("// caf?\nresource a, a") == "f:1:7: error: the file isn't UTF-8"
    expect complaint_about("// ???\n)") == "f:1:4: error: the file isn't UTF-8"
    expect complaint_about("resource caf?") == "f:1:13: error: the file isn't UTF-8"
  })
}

test "passing a function that takes arguments is a mistake" with scenarios {
  text = """
    fn each(action) \{ action() }
    fn run(job) \{ job() }
    fn top() pure \{ run(each) }
    resource log, log
    """
  with_tool(() => {
    expect complaint_about(text)
      == "f:3:21: error: `each` takes arguments, so pass a block: `fn \{ each(...) }`"
  })
}

test "a mistake of grammar comes before any in the names" with scenarios {
  with_tool(() => {
    expect complaint_about("fn z() \{ later() }\n)\nfn later() \{}")
      == "f:2:1: error: expected `resource`, `exception`, `extern` or `fn`, but found `)`"
    expect complaint_about("resource a, a\nfn )") == "f:2:4: error: expected a name, but found `)`"
  })
}

test "`call` in a limit is a mistake" with scenarios {
  text = """
    exception Timeout
    fn retry(job only throw Timeout) \{ job() }
    fn both(first, second only call first) \{ first(); second() }
    """
  with_tool(() => {
    expect complaint_about(text)
      == "f:3:28: error: expected `read`, `write` or `throw`, but found the keyword `call`"
  })
}

test "a wrong option gets exit code 2 and no verdict" with scenarios {
  with_tool(() => {
    outcome = run_command("--nope in")
    expect outcome.exit_code == 2 and outcome.stdout == "" and outcome.stderr.contains("--nope")
  })
}

test "a reader that goes away ends the tool with 141" with scenarios {
  with_tool(() => {
    process = start_command("in")
    process.close_output()
    expect process.wait_for_exit(1m) == 141
  })
}
