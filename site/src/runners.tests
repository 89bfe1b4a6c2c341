import ./helpers { gulls_rise }
import ./stalls { Stall }

test "a runner is drawn at each stall just as it hears" {
  for stall in Stall.all {
    age = F64(gulls_rise.reaches(stall) - gulls_rise.lands)
    spot = runner_spot(age, Int(stall) < 5) else panic("no runner")
    expect spot.distance(layout.on_inside_lane(F64(Int(stall)))) < 0.01
  }
}

expect runner_spot(-0.1, true) is none and runner_spot(11.0, true) is none
