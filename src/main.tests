// These tests run the real main on a simulated machine.
import server/scenarios { CommandResult, run_command, start_command, write_file }

const small = `resource log fn f() { write log }`

fn with_tool(scene: fn()) {
  scenarios.run(main, autostart: false, files: [("in", small)], scene)
}

test "the program comes from a file or from standard input" with scenarios {
  with_tool(() => {
    expected = CommandResult {
      stdout: "f(): write log\n\n1 function, 0 promises kept, 0 broken, 0 warnings\n",
    }

    expect run_command("in") == expected
    expect run_command("-", input: small) == expected
    expect run_command("", input: small) == expected
    expect run_command("--help").stdout.contains("usage")
  })
}

test "a broken promise gives exit code 1, and a warning doesn't" with scenarios {
  with_tool(() => {
    expect run_command("", input: `resource log fn f() pure { write log }`).exit_code == 1
    expect run_command("", input: `fn f() pure {}`).exit_code == 0
    expect run_command("", input: `exception E fn f() { try {} catch E {} }`).exit_code == 0
    expect run_command("", input: "")
      == CommandResult { stdout: "0 functions, 0 promises kept, 0 broken, 0 warnings\n" }
  })
}

test "bad input gets a message, exit code 2 and no verdict" with scenarios {
  with_tool(() => {
    expect run_command("x")
      == CommandResult { exit_code: 2, stderr: "effects: \"x\": no such file or folder\n" }
    expect run_command("", input: "fn f() \{\n  g()\n}")
      == CommandResult { exit_code: 2, stderr: "<stdin>:2:3: error: no function is named `g`\n" }
    write_file("latin", concat(["\n// caf", [u8(0xE9)]]))
    expect run_command("latin")
      == CommandResult { exit_code: 2, stderr: "latin:2:7: error: the file isn't UTF-8\n" }
  })
}

test "a reader that goes away ends the tool with 141" with scenarios {
  with_tool(() => {
    process = start_command("in")
    process.close_output()
    expect process.wait_for_exit(1m) == 141
  })
}

const shop: [u8] = embed "../examples/shop.fx"
const shop_report: [u8] = embed "../examples/shop.out"

test "the example in README.md" with scenarios {
  with_tool(() => {
    write_file("examples/shop.fx", shop)
    expect run_command("examples/shop.fx")
      == CommandResult { exit_code: 1, stdout: shop_report.utf8_lossy() }
  })
}
