import ./missions { Mission }
import ./settings { Settings }

fn chosen(
  mission: Mission,
  proposed: Correction,
  settings: Settings = Settings {},
  manner: Manner = :by_halves,
) -> Correction? {
  samples = mission.fly()
  best(samples.survey(settings), proposed, manner, settings.min_improvement)?.correction
}

const lag_only = Correction { lag: 1.0 }
const heat_only = Correction { heat_fraction: 0.2, heat_time: 10.0 }
const lag_and_heat = Correction { ..heat_only, lag: 1.0 }

test "only the halves that help are applied" {
  expect chosen(Mission { lag: 1.0, heat_fraction: 0.2 }, lag_and_heat) == lag_and_heat
  expect chosen(Mission { lag: 1.0 }, lag_and_heat) == lag_only
  expect chosen(Mission { heat_fraction: 0.2 }, lag_and_heat) == heat_only
  expect chosen(Mission {}, lag_and_heat) is none
}

test "a whole proposal is applied as it is or not at all, even where a half would do better" {
  overheated = Correction { ..lag_and_heat, heat_fraction: 0.02 }
  expect chosen(Mission { lag: 1.0 }, overheated) == lag_only
  expect chosen(Mission { lag: 1.0 }, overheated, manner: :whole) == overheated
  expect chosen(Mission { lag: 1.0 }, lag_and_heat, manner: :whole) is none
  expect chosen(Mission { lag: 1.0 }, Correction {}, manner: :whole) is none
}

test "a correction that overshoots is refused" {
  expect chosen(Mission { lag: 0.4 }, lag_only) is none
}

test "a gain that's less than the settings ask for is refused" {
  // This lag gives a disagreement of 0.151, and half of it is left, so 0.131 is removed.
  (mission, manner) = (Mission { lag: 2.0 }, each(Manner.all))
  expect chosen(mission, lag_only, Settings { min_improvement: 0.12 }, manner) == lag_only
  expect chosen(mission, lag_only, Settings { min_improvement: 0.14 }, manner) is none
}

test "a tie or a NaN is no improvement" {
  expect is_improvement(0.9, 1.0, 0.0)
  expect not is_improvement(1.0, 1.0, 0.0) and not is_improvement(0.0, 0.0, 0.0)
  expect not is_improvement(F64.nan(), 1.0, 0.0) and not is_improvement(1.0, F64.nan(), 0.0)
}
