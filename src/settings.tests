expect usual_settings().are_valid()
expect not usual_settings().repeats_steps

test "each setting has to be in range" {
  var settings = usual_settings()
  huge = Int.max_value()
  match each(0..6) {
    0 => settings.valve_time = each(0, huge)
    1 => settings.settle_time = each(-1, huge)
    2 => settings.steady_time = each(0, huge)
    3 => settings.longest_wait = each(179, huge)
    4 => settings.steady_band = each(-1, huge)
    else => settings.telling_drop = each(0, huge)
  }

  expect not settings.are_valid()
}
