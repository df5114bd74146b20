import system { FakeEnv }

with Env = FakeEnv.new()

fn period_for(setting: Str) -> Duration {
  Env.vars["COMMENT_PERIOD"] = setting
  read_comment_period().length
}

test "a comment period is from a second to a year" {
  expect period_for("1s") == 1s and period_for("366d") == 366 * 24h
  expect period_for(each("0s", "999ms", "367d", "soon")) fails settings.Invalid { .. }
}
