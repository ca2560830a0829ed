// These tests run the real main on a simulated machine.
import server/scenarios { CommandResult, read_file, read_file_bytes, run_command, write_file }

const thermostat: Str = embed "../examples/thermostat.s"

fn with_tool(scene: fn()) {
  scenarios.run(main, autostart: false, files: [("fw.s", thermostat)], scene)
}

fn refused(message: Str) -> CommandResult {
  CommandResult { exit_code: 2, stderr: "rerun: {message}\n" }
}

test "build writes an image" with scenarios {
  with_tool(() => {
    expect run_command("build fw.s fw.img") == CommandResult {}
    expect read_file_bytes("fw.img") == image_file.encode(assembler.assemble(thermostat))
  })
}

test "a build that's refused writes nothing" with scenarios {
  with_tool(() => {
    write_file("bad.s", "ret\njump away")
    expect run_command("build bad.s fw.img") == refused("bad.s:2: away isn't declared")
    expect run_command("build none.s fw.img") == refused("none.s: no such file or folder")
    expect read_file_bytes("fw.img") is none

    expect run_command("build fw.s ./fw.s") == refused("the image would replace its source")
    expect read_file("fw.s") == thermostat
  })
}
