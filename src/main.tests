// These tests run the real main on a simulated machine.
import server/scenarios { CommandResult, run_command, start_command, write_file }

const header = "unit,time,voltage,current\n"
const one_reading = header + "a,2027-01-01T00:00:00Z,12.5,0\n"

fn with_tool(scene: fn()) {
  scenarios.run(main, autostart: false, files: [("one.csv", one_reading)], scene)
}

fn refusal(exit_code: u8, message: Str) -> CommandResult {
  CommandResult { exit_code, stderr: "battery-health: {message}\n" }
}

test "files and standard input are read as one log" with scenarios {
  with_tool(() => {
    expect run_command("one.csv -", input: one_reading + "a,2027-01-01T00:05:00Z,12.5,0\n")
      == CommandResult { stdout: "a: 2 readings\n" }
  })
}

test "a log that's damaged or missing stops the run" with scenarios {
  with_tool(() => {
    write_file("bad.csv", one_reading + "a,2027-01-01T00:05:00Z,high,0\n")
    expect run_command("one.csv bad.csv") == refusal(1, "bad.csv:3: the voltage isn't a number")
    expect run_command("x.csv") == refusal(2, "x.csv: no such file or folder")
  })
}

test "a reader that goes away ends the tool with 141" with scenarios {
  with_tool(() => {
    process = start_command("one.csv")
    process.close_output()
    expect process.wait_for_exit(1m) == 141
  })
}
