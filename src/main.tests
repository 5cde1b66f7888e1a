// Runs the real main on a simulated machine. What the commands do is tested in tests/, by subject.
import server/scenarios { CommandResult, read_file, run_command }
import ./tests/support/commands { declare, list, run }

// Runs `scene` on a machine with an empty drop folder. Only this file can name `main`.
pub fn with_tool(scene: fn()) {
  scenarios.run(main, autostart: false, files: [("drop/.keep", "")], scene)
}

test "a command that can't be carried out exits with 2" with scenarios {
  with_tool(() => {
    command = each(
      "run --drop missing --store store",
      "run --drop drop --store drop/store",
      "run --drop drop --store .",
      "{run} --max-bad 101",
      "{run} --settle=-1s",
      "{run} --max-size 0",
      "{run} --max-size 1.5",
    )

    expect run_command(command).exit_code == 2
    expect read_file("store/ledger.json") is none
  })
}

test "a folder that has only a partners.ini isn't taken for an empty store" with scenarios {
  with_tool(() => {
    declare("[acme]\n")
    expect run_command(list)
      == CommandResult { exit_code: 2, stderr: "dropimport: \"store\" has no ledger.json\n" }
  })
}
