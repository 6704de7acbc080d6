// These tests run the real main on a simulated machine.
import server/scenarios { CommandResult, run_command, start_command }

fn with_tool(scene: fn()) { scenarios.run(main, autostart: false, scene) }

fn bad_input(message: Str) -> CommandResult {
  CommandResult { exit_code: 2, stderr: "lcg-audit: {message}\n" }
}

test "the report names the generator and factors its modulus" with scenarios {
  with_tool(() => {
    expect run_command("report -a 0x5DEECE66D -c 11 -m 2^48").stdout
      .starts_with("Generator: x -> (25214903917 x + 11) mod 281474976710656\nModulus: 2^48\n")
  })
}

test "constants are checked" with scenarios {
  with_tool(() => {
    expect run_command("report -a 0 -m 1") == bad_input("the modulus has to be at least 2")
    expect run_command("report -a 8 -m 8")
      == bad_input("the multiplier has to be at least 0 and below the modulus")
    expect run_command("report -a 5 -c 1-2 -m 8")
      == bad_input("the increment has to be at least 0 and below the modulus")
    expect run_command("report -a 5 -m eight") == bad_input(
      "the modulus has to be a number such as 65539, 0x5DEECE66D or 2^31-1, of at most 5,000 digits"
    )
  })
}

test "a reader that goes away ends the tool with 141" with scenarios {
  with_tool(() => {
    process = start_command("report -a 5 -m 8")
    process.close_output()
    expect process.wait_for_exit(1m) == 141
  })
}
