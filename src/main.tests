// These tests run the real main on a simulated machine.
import server/scenarios { CommandResult, run_command, write_file }

fn with_tool(scene: fn()) { scenarios.run(main, autostart: false, scene) }

fn refusal(message: Str) -> CommandResult {
  CommandResult { exit_code: 2, stderr: "folder-tell: {message}\n" }
}

test "a bad list is refused without quoting it" with scenarios {
  with_tool(() => {
    expect run_command("kits list.csv") == refusal("\"list.csv\": no such file or folder")
    write_file("list.csv", "kit,group\n1,active\n1,placebo\n")
    expect run_command("kits list.csv") == refusal("list.csv: line 3: this kit is already listed")
  })
}
