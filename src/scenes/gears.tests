// The driver's choice of gear, as the costs and the log show it.
import server/scenarios { CommandResult, run_command, write_file }
import ../car
import ../main { with_study }
import ./setup { Route, city, costs_in, estate, write_level_trace, write_study, write_trace }

test "a slow round is driven in a gear that pulls easily, and not in a lower one" with scenarios {
  with_study(() => {
    (kmh, city_cost, estate_cost) = each((19.0, "168.92", "239.05"), (30.0, "224.81", "230.02"))
    write_study([city, estate], [Route { name: "Slow", trace: "slow.csv", trips_per_year: 1000 }])
    write_level_trace("slow.csv", [(0, 0.0), (10, kmh), (590, kmh), (600, 0.0)])
    expect costs_in(run_command("fleet").stdout)
      == ["City 1.0 {city_cost}", "Estate 1.6 diesel {estate_cost}"]
  })
}

const rise_log = """
  time_s,trace_kmh,speed_kmh,grade_percent,gear,rpm,torque_nm,fuel_g
  1,30.00,30.00,0.00,4,825,27.8,0.2334
  2,30.00,30.00,0.00,4,825,27.8,0.2334
  3,30.00,30.00,0.25,4,825,31.5,0.2521
  4,30.00,30.00,0.75,4,825,39.0,0.2893
  5,30.00,30.00,1.25,4,825,46.4,0.3265
  6,30.00,30.00,1.75,3,1181,37.6,0.4115
  7,30.00,30.00,2.25,3,1181,42.8,0.4489
  8,30.00,30.00,2.75,3,1181,48.0,0.4862
  9,30.00,30.00,3.25,3,1181,53.2,0.5235
  10,30.00,30.00,3.75,3,1181,58.4,0.5608
  11,30.00,30.00,4.25,3,1181,63.6,0.5980
  12,30.00,30.00,4.75,3,1181,68.8,0.6353
  13,30.00,30.00,5.25,3,1181,74.0,0.6725
  14,30.00,30.00,5.75,3,1181,79.2,0.7097
  15,30.00,30.00,3.00,3,1181,50.6,0.5048
  16,30.00,30.00,0.00,4,825,27.8,0.2334
  17,30.00,30.00,0.00,4,825,27.8,0.2334
  18,28.00,28.00,0.00,3,1141,-19.8,0.0000
  19,28.00,28.00,0.00,3,1102,19.7,0.2686
  20,28.00,28.00,0.00,3,1102,19.7,0.2686
  21,28.00,28.00,0.00,3,1102,19.7,0.2686
  22,28.00,28.00,0.00,3,1102,19.7,0.2686

  """

// Fourth has 115 Nm at 825 rpm, and is below idle at 28 km/h.
test "the driver leaves a slow gear for over half load, or a speed below idle" with scenarios {
  with_study(() => {
    write_study([estate], [Route { name: "Rise", trace: "r.csv", accessory_kw: 1.0 }])
    write_trace("r.csv", "0,30,0\n2,30,0\n14,30,6\n15,30,0\n17,30,0\n18,28,0\n22,28,0\n")
    expect run_command(`fleet --log "Estate 1.6 diesel" --on Rise`)
      == CommandResult { stdout: rise_log }
  })
}

const town_calls: [u8] = embed "../../example/routes/town.csv"

test "on the example's town calls, the Estate beats the City" with scenarios {
  with_study(() => {
    route = Route { name: "Town", trace: "r.csv", payload_kg: 60.0, trips_per_year: 900 }
    write_study([city, estate], [route])
    write_file("fleet/r.csv", town_calls)
    expect costs_in(run_command("fleet").stdout) == ["Estate 1.6 diesel 478.01", "City 1.0 486.93"]
  })
}

const slip_road_log = """
  time_s,trace_kmh,speed_kmh,grade_percent,gear,rpm,torque_nm,fuel_g
  1,24.00,24.00,0.00,4,960,9.3,0.1411
  2,24.00,24.00,0.00,1,3309,2.7,0.4231
  3,24.00,24.00,0.00,1,3309,2.7,0.4231
  4,28.00,28.00,0.00,1,3585,28.8,1.1226
  5,32.00,32.00,0.00,1,4137,28.9,1.3411
  6,42.00,42.00,0.00,1,5102,68.3,3.2274
  7,52.00,49.07,0.00,2,3378,92.4,2.7512
  8,52.00,52.00,0.00,2,3749,42.8,1.5516
  9,52.00,52.00,0.00,2,3858,7.6,0.6601
  10,52.00,52.00,0.00,5,1717,17.2,0.3580
  11,52.00,52.00,0.00,5,1717,17.2,0.3580
  12,52.00,52.00,0.00,5,1717,17.2,0.3580
  13,52.00,52.00,0.00,5,1717,17.2,0.3580

  """

test "the log of a car that the search saves has the search's early shift" with scenarios {
  with_study(() => {
    route = Route { name: "Slip road", trace: "slip.csv", payload_kg: 100.0 }
    write_study([car.Specs { ..city, min_shift_seconds: 3 }], [route])
    write_level_trace("slip.csv", [(0, 24.0), (3, 24.0), (5, 32.0), (7, 52.0), (13, 52.0)])
    expect run_command(`fleet --log "City 1.0" --on "Slip road"`)
      == CommandResult { stdout: slip_road_log }
  })
}
