// These tests run the real main on a simulated machine.
import server/scenarios { CommandResult, run_command }

test "what's typed goes on the record" with scenarios {
  scenarios.run(main, autostart: false, () => {
    expect run_command("", input: "I  ran.\n") == CommandResult { stdout: "You: I ran.\n" }
  })
}
