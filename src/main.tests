// These tests run the real main on a simulated machine, and check how the command ends. Those in
// scenes/ run it the same way, and have a file for each topic.
import server/scenarios { run_command, start_command }
import ./samples
import ./scenes/setup { change_study, refusal, write_trace }

// The folder `fleet` starts with the sample study in it.
pub fn with_study(scene: fn()) {
  files: List<(Str, [u8])> = [
    ("fleet/study.json", samples.study_json),
    ("fleet/engine.csv", samples.engine),
    ("fleet/level.csv", samples.level_csv),
    ("fleet/traces/hill.csv", samples.hill_csv),
    ("outside.csv", samples.level_csv),
  ]

  scenarios.run(main, autostart: false, files: files, scene)
}

test "faulty input gives a reason, exit code 2 and no report" with scenarios {
  with_study(() => {
    expect run_command("other") == refusal(`"other": no such file or folder`)
    expect run_command("fleet/study.json") == refusal(`"fleet/study.json": it isn't a folder`)
    expect run_command("fleet/traces") == refusal("study.json: no such file or folder")

    write_trace("traces/hill.csv", "0,0,0\n1,fast,0\n")
    expect run_command("fleet")
      == refusal("traces/hill.csv: speed_kmh: must be a number, on line 3")

    change_study("level.csv", "../outside.csv")
    expect run_command("fleet") == refusal(
      "../outside.csv: it must be inside the study's folder, but it has .. as one of its parts"
    )
  })
}

test "a reader that goes away ends the tool with 141" with scenarios {
  with_study(() => {
    process = start_command("fleet")
    process.close_output()
    expect process.wait_for_exit(1m) == 141
  })
}
