// One trip, second by second, as --log prints it.
import server/scenarios { CommandResult, run_command }
import ../main { with_study }
import ./setup { Route, petrol_van, refusal, write_study, write_trace }

test "a log has a row for each second" with scenarios {
  with_study(() => {
    write_trace("level.csv", "50,72,0\n52,72,0\n")
    expect run_command("fleet --log light --on level") == CommandResult {
      stdout: "time_s,trace_kmh,speed_kmh,grade_percent,gear,rpm,torque_nm,fuel_g\n"
        + "51,72.00,72.00,0.00,5,1910,29.7,0.7957\n52,72.00,72.00,0.00,5,1910,29.7,0.7957\n",
    }
  })
}

test "a flagged car's log ends where it fell behind, and says so" with scenarios {
  with_study(() => {
    found = run_command("fleet --log Heavy --on Hill")
    expect found.exit_code == 0 and found.stdout.lines().size == 62
    expect found.stdout.lines()[61].starts_with("61,80.00,76.")
    expect found.stdout.lines()[61].split(',').get(3) == "12.00"
    expect found.stderr
      == "fleet-fuel: this car can't keep up: at 61 s it does 76.1 km/h, and the trace does 80.0\n"
  })
}

test "a log needs a car and a route from the study" with scenarios {
  with_study(() => {
    expect run_command("fleet --log Bus --on Hill") == refusal("no car is named Bus")
    expect run_command("fleet --log Light --on Moon") == refusal("no route is named Moon")

    alone = run_command(each("fleet --log Light", "fleet --on Hill"))
    expect alone.exit_code == 2 and alone.stderr.contains("--log and --on go together")
  })
}

const bank_log = """
  time_s,trace_kmh,speed_kmh,grade_percent,gear,rpm,torque_nm,fuel_g
  101,50.00,50.00,0.00,1,3709,9.3,0.6673
  102,50.00,50.00,0.00,1,3709,9.3,0.6673
  103,50.00,50.00,4.00,1,3709,34.0,1.3040
  104,50.00,50.00,12.00,1,3709,82.8,2.7122
  105,50.00,49.18,16.00,1,3679,92.4,3.0091
  106,50.00,48.38,16.00,1,3619,92.6,2.9613
  107,50.00,47.59,16.00,1,3560,92.8,2.9145
  108,50.00,46.82,16.00,1,3502,93.0,2.8686

  """

test "a log shows a van flat out on a hill, at the trace's own times" with scenarios {
  with_study(() => {
    write_study([petrol_van], [Route { name: "Bank", trace: "bank.csv", payload_kg: 600.0 }])
    write_trace("bank.csv", "100,50,0\n102,50,0\n104,50,16\n130,50,16\n")
    found = run_command(`fleet --log "PETROL VAN" --on bank`)
    expect found.exit_code == 0 and found.stdout == bank_log
    expect found.stderr.contains("at 108 s it does 46.8 km/h")
  })
}
