// These tests run the real main on a simulated machine, with the real C code.
import server/scenarios { CommandResult, run_command, write_file }

fn with_tool(scene: fn()) { scenarios.run(main, autostart: false, scene) }

fn refusal(message: Str) -> CommandResult {
  CommandResult { exit_code: 2, stderr: "sheetscan: {message}\n" }
}

test "pack prints nothing for a listing with a mistake" with scenarios {
  with_tool(() => {
    sheet = "sheet 1 questions 1 choices 2 length 300\n"
    write_file("listing", "{sheet}200 0 63\n{sheet}200 0 64\n")
    expect run_command("pack listing") == refusal("line 4: a darkness is from 0 to 63")
    expect run_command("pack absent") == refusal("\"absent\": no such file or folder")
  })
}
