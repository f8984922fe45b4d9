// These tests run the real main on a simulated machine.
import server/scenarios { CommandResult, run_command, write_file }

fn with_tool(scene: fn()) {
  scenarios.run(main, autostart: false, files: [("in", "IŞIKLI SİLGİ\n")], scene)
}

test "the description comes from a file or from standard input" with scenarios {
  with_tool(() => {
    expect run_command("in") == CommandResult { stdout: "Işıklı silgi\n" }
    expect run_command("", input: "İPEK ŞAL") == CommandResult { stdout: "İpek şal" }
    expect run_command("-", input: "") == CommandResult {}
  })
}

test "a description that can't be read is refused" with scenarios {
  with_tool(() => {
    expect run_command("x")
      == CommandResult { exit_code: 2, stderr: "casefix: \"x\": no such file or folder\n" }
    write_file("latin5", [0xdd, 0x50])
    expect run_command("latin5")
      == CommandResult { exit_code: 2, stderr: "casefix: the description isn't UTF-8\n" }
  })
}
