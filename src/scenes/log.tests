// One trip, second by second, as --log prints it.
import server/scenarios { CommandResult, run_command }
import ../main { with_study }
import ./setup { refusal, write_trace }

test "a log has a row for each second" with scenarios {
  with_study(() => {
    write_trace("level.csv", "50,72,0\n52,72,0\n")
    expect run_command("fleet --log light --on level") == CommandResult {
      stdout: "time_s,trace_kmh,speed_kmh,grade_percent,gear,rpm,torque_nm,fuel_g\n"
        + "51,72.00,72.00,0.00,5,1910,29.7,0.7957\n52,72.00,72.00,0.00,5,1910,29.7,0.7957\n",
    }
  })
}

test "a flagged car's log ends where it fell behind, and says so" with scenarios {
  with_study(() => {
    found = run_command("fleet --log Heavy --on Hill")
    expect found.exit_code == 0 and found.stdout.lines().size == 62
    expect found.stdout.lines()[61].starts_with("61,80.00,76.")
    expect found.stdout.lines()[61].split(',').get(3) == "12.00"
    expect found.stderr
      == "fleet-fuel: this car can't keep up: at 61 s it does 76.1 km/h, and the trace does 80.0\n"
  })
}

test "a log needs a car and a route from the study" with scenarios {
  with_study(() => {
    expect run_command("fleet --log Bus --on Hill") == refusal("no car is named Bus")
    expect run_command("fleet --log Light --on Moon") == refusal("no route is named Moon")

    alone = run_command(each("fleet --log Light", "fleet --on Hill"))
    expect alone.exit_code == 2 and alone.stderr.contains("--log and --on go together")
  })
}
