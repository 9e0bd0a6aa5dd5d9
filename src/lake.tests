test light_on {
  :sunken_tree, :blazing, 12 => 1000
  :sunken_tree, :clear, 5    => 0
  :east_roots, :blazing, 6   => 212
  :west_roots, :blazing, 6   => 850
  :west_roots, :blazing, 17  => 212
  :sunken_tree, :mist, 11    => 500
  :sunken_tree, :mist, 12    => 900
  :sunken_tree, :squall, 12  => 450
}

test "the evening's shadows mirror the morning's" {
  hour = each(6..=17)
  at = each(0..9)
  expect light_on(Patch.all[at], :clear, hour) == light_on(Patch.all[8 - at], :clear, 23 - hour)
}

test "a season mostly has its usual sky, but sees every other" {
  var rng = random.new(1)
  skies = List.filled_by(200, _ => Climate.wet.draw_sky(edit rng))
  expect skies.count(sky => sky == :squall) > 100
  expect Sky.all.all(sky => skies.has(sky))
}
