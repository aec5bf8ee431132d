// These tests run the real main on a simulated machine.
import server/scenarios { CommandResult, run_command }

const shop = "object a 1\nrelease v1 1 a\n"

fn with_tool(scene: fn()) {
  scenarios.run(main, autostart: false, files: [("shop", shop)], scene)
}

test "reads a file or standard input" with scenarios {
  with_tool(() => {
    expect run_command("shop") == CommandResult { stdout: "1 release, 1 object\n" }
    expect run_command("", input: shop) == run_command("shop")
    expect run_command("-", input: shop) == run_command("shop")
  })
}

test "bad input exits with 2, and prints no plan" with scenarios {
  with_tool(() => {
    expect run_command("x")
      == CommandResult { exit_code: 2, stderr: "letgo: \"x\": no such file or folder\n" }
    expect run_command("", input: "\nrelease v1 1 a")
      == CommandResult { exit_code: 2, stderr: "letgo: line 2: this object isn't listed: a\n" }
    expect run_command("", input: "object")
      == CommandResult { exit_code: 2, stderr: "letgo: line 1: expected a name\n" }
  })
}
