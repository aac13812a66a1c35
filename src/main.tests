// These tests run the real main on a simulated machine. The ones here span several commands, and
// each command has its own in command_tests/.
import server/scenarios { CommandResult, run_command, start_command, write_file }
import ./command_tests/check { check_edited }
import ./command_tests/expected { failure }
import ./command_tests/saved_plans { mixed_plan }

pub fn with_tool(scene: fn()) { scenarios.run(main, autostart: false, scene) }

test "a plan is printed, and passes its check" with scenarios {
  with_tool(() => {
    expect run_command("plan 11 -s 8=top,left -s 4=left") == CommandResult { stdout: mixed_plan }
    write_file("book.plan", mixed_plan)
    expect run_command("check book.plan") == CommandResult {
      stdout: "ok: 11 pages in order and upright, 1 blank (allowed: back), 2 signatures\n",
    }
  })
}

test "a gatefold is refused, in a request or in an edited plan" with scenarios {
  with_tool(() => {
    gatefold = "8=left:1,right:1,left"
    why = "fold 2 makes a leaf that isn't held at the spine, and would fall out when trimmed"
    expect run_command("plan 8 -s {gatefold}") == failure(2, "--signature {gatefold}: {why}")
    expect check_edited("8=top,left", gatefold) == failure(2, "line 6: {why}")
  })
}

test "a new plan and a saved one list the same pages" with scenarios {
  with_tool(() => {
    listed = run_command("plan 11 -s 8=top,left -s 4=left --list")
    expect listed.stdout.lines()[4].words().list() == ["4", "1", "1", "front", "1", "2", "180"]
    expect run_command("check - --list", input: mixed_plan) == listed
  })
}

test "output that nobody is left to read is reported as lost" with scenarios {
  with_tool(() => {
    command = start_command(each("check -", "check - --list", "measure - --page 148x210"))
    command.close_output()
    command.type_text(mixed_plan)
    command.close_input()
    expect command.wait_for_exit(1s) == 3
    expect command.stderr().starts_with("impose: the output is incomplete: ")
  })
}
