// The trace that's made from a recording, as --cleaned prints it.
import server/scenarios { CommandResult, run_command, write_file }
import ../main { with_study }
import ../samples { DrawnFixes }
import ./setup {
  Fleet, LightPayloadKg, Route, city, drawn_cars, drawn_fuels, refusal, write_recording,
  write_study,
}

const cleaned_van = """
  time_s,speed_kmh,grade_percent,recorded_s
  0,0.00,0.00,1700000000
  1,0.00,0.00,1700000001
  2,0.00,0.00,1700000002
  3,0.00,0.00,1700000003
  4,0.00,0.00,1700000004
  5,4.00,0.00,1700000005
  6,10.00,0.00,1700000006
  7,14.40,0.00,1700000007
  8,19.20,0.00,1700000008
  9,24.00,0.00,1700000009
  10,28.00,0.00,1700000010
  11,31.00,0.00,1700000011
  12,34.00,0.00,1700000012
  13,35.80,0.00,1700000013
  14,35.20,0.00,1700000014
  15,32.20,0.00,1700000015
  16,27.20,0.00,1700000016
  17,19.80,0.00,1700000017
  18,11.00,0.00,1700000018
  19,0.00,0.00,1700000019
  20,0.00,0.00,1700000020
  21,7.00,0.00,1700000021

  """

test "the cleaned trace has no jitter or spikes, and its name ignores case" with scenarios {
  with_study(() => {
    write_study([city], [Route { name: "Van 7", recording: "van.csv" }])
    speeds = [
      1.2, 0.0, 14.0, 2.9, 0.4, 3.0, 9.0, 16.0, 22.0, 27.0, 0.0, 33.0, 36.0, 71.0, 37.0, 36.0, 30.0,
      21.0, 12.0, 2.0, 0.0, 7.0,
    ]
    var text = "latitude,{samples.recording_header}\n"
    for at, kmh in speeds { text.add("51.5,{1_700_000_000 + at},{kmh},40\n") }
    write_file("fleet/van.csv", text)
    expect run_command(`fleet --cleaned "van 7"`) == CommandResult { stdout: cleaned_van }
  })
}

const cleaned_crest = """
  time_s,speed_kmh,grade_percent,recorded_s
  0,72.00,6.00,0
  1,72.00,5.00,1
  2,72.00,5.00,2
  3,72.00,5.00,3
  4,72.00,4.72,4
  5,72.00,4.25,5
  6,72.00,3.50,6
  7,72.00,2.75,7
  8,72.00,1.98,8
  9,72.00,0.67,9
  10,72.00,-0.21,10
  11,72.00,-0.86,11
  12,69.60,-1.83,12
  13,64.80,-2.56,13
  14,57.60,-3.06,14
  15,48.00,-3.40,15
  16,36.00,-3.63,16
  17,24.00,-3.69,17
  18,12.00,-3.74,18
  19,0.00,-3.75,19
  20,0.00,-3.75,20
  21,0.00,-3.75,21
  22,0.00,-3.75,22
  23,8.00,-3.76,23
  24,16.00,-3.79,24
  25,24.00,-3.84,25
  26,32.00,-3.93,26
  27,40.00,-4.04,27
  28,48.00,-4.21,28

  """

test "the cleaned grades leave out a spike in the heights, and the drift at a stop" with scenarios {
  with_study(() => {
    write_study([city], [Route { name: "Crest", recording: "crest.csv" }])
    write_recording(
      "crest.csv",
      "0,72,100\n3,72,103\n4,72,160\n5,72,105\n9,72,109\n13,72,107\n19,0,104\n22,0,113\n"
        + "28,48,111\n",
    )
    expect run_command("fleet --cleaned Crest") == CommandResult { stdout: cleaned_crest }
  })
}

const cleaned_calls = """
  time_s,speed_kmh,grade_percent,recorded_s
  0,0.00,0.00,100
  1,7.67,0.00,109
  2,10.53,0.00,110
  3,12.00,0.00,111
  4,10.40,0.00,112
  5,7.33,0.00,113
  6,0.00,0.00,114
  7,0.00,0.00,115
  8,0.00,0.00,116
  9,0.00,0.00,117
  10,0.00,0.00,118
  11,0.00,0.00,119
  12,8.00,0.00,120
  13,11.59,0.00,121
  14,13.57,0.00,122
  15,11.97,0.00,123
  16,8.97,0.00,124
  17,0.00,0.00,125
  18,6.00,0.00,132
  19,8.40,0.00,133
  20,9.60,0.00,134
  21,8.40,0.00,135
  22,6.00,0.00,136
  23,0.00,0.00,137

  """

test "the cleaned trace closes up the stops that are parked by the route's own limit"
    with scenarios {
  with_study(() => {
    calls = Route {
      name: "Calls",
      recording: "calls.csv",
      longest_gap_seconds: 4,
      parked_after_seconds: 5,
    }

    write_study([city], [calls])
    write_recording(
      "calls.csv",
      "100,0,10\n104,0,10\n108,1,10\n111,22,10\n114,0,10\n117,0,10\n119,0,10\n122,24,10\n"
        + "125,2.9,10\n131,0,10\n134,18,10\n137,0,10\n90000,0,10\n",
    )
    expect run_command("fleet --cleaned Calls") == CommandResult { stdout: cleaned_calls }
  })
}

test "a cleaned trace needs a route with a recording, a sound study and no log" with scenarios {
  with_study(() => {
    routes: List<Route> = [
      Route { name: "Jump", recording: "jump.csv" },
      Route { name: "Errand", recording: "errand.csv" },
      Route { name: "Level", trace: "level.csv" },
    ]
    write_study([city], routes)
    write_recording("errand.csv", "0,36,10\n40,36,10\n")
    write_recording("jump.csv", "0,36,10\n40,36,10\n")
    expect run_command("fleet --cleaned Moon") == refusal("no route is named Moon")
    expect run_command("fleet --cleaned level") == refusal("Level has no recording")

    both = run_command(`fleet --cleaned Jump --log "City 1.0" --on Jump`)
    expect both.exit_code == 2 and both.stdout.is_empty()
    expect both.stderr.contains("--log and --cleaned can't go together")

    write_recording("jump.csv", "0,36,10\n20,36,10\n21,36,260\n40,36,260\n")
    expect run_command(each("fleet --cleaned Jump", "fleet --cleaned Errand"))
      == refusal("jump.csv: at 11 s, the heights give a grade beyond ±100%")
  })
}

// What the report or a log would say of a trace, if its rows had these times.
fn with_times(printed: Str, times: [Text]) -> Text {
  lines = printed.lines().map(line => {
    if line.cut(',') is (time, some(rest)) and time.to_int() is some(row) {
      return "{times[row]},{rest}"
    }

    (car_name, some(flag)) = line.cut_text(": at ") else return copy line
    (elapsed, some(reason)) = flag.cut(' ') else panic("a flag has a reason")
    "{car_name}: at {times[elapsed.to_int() else panic("a flag has a time")]} {reason}"
  })

  lines.join("\n")
}

type LooseKmh = Int where 0 <= it <= 90

// The saved trace has no parked time, so this also shows that none counts between shifts.
test "the cleaned CSV gives its recording's report and logs, apart from the times" (
  fleet: Fleet,
  payload_kg: LightPayloadKg,
  fixes: DrawnFixes,
  tolerance_kmh: LooseKmh,
) with scenarios {
  with_study(() => {
    route = Route { name: "r", payload_kg: F64(payload_kg), trips_per_year: 1000 }
    logged = Route { ..route, recording: "gps.csv", parked_after_seconds: 2 }
    write_study(drawn_cars(fleet), [logged], tolerance_kmh, drawn_fuels)
    write_file("fleet/gps.csv", samples.recording_csv(7000, fixes))
    commands: List<Text> =
      ["fleet"] + List.filled_by(fleet.size, at => "fleet --log car{at} --on r")
    recorded = commands.map(command => run_command(command))
    cleaned = run_command("fleet --cleaned r")
    if cleaned.exit_code != 0 {
      expect cleaned.stderr.contains("grade") or cleaned.stderr.contains("parked")
      expect recorded.all(found => found == cleaned)
      return
    }

    expect not cleaned.stdout.contains("-0.00")
    times = cleaned.stdout.lines()[1..].map(line => copy line.split(',').list()[3])
    write_study(drawn_cars(fleet), [Route { ..route, trace: "r.csv" }], tolerance_kmh, drawn_fuels)
    write_file("fleet/r.csv", cleaned.stdout)
    for at, command in commands {
      saved = run_command(command)
      expect saved.exit_code == 0 and recorded[at].exit_code == 0
      expect with_times(saved.stdout, times)
        == recorded[at].stdout.lines()
          .filter(line => not line.starts_with("Cleaned from "))
          .join("\n")
      expect with_times(saved.stderr, times) == recorded[at].stderr.trim_end()
    }
  })
}
