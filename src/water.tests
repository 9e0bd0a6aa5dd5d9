test "each grower shades the next, but only in her own patch" {
  var water = Water(:blazing, 12)
  expect water.absorb(:east_deep, :surface) == 120
  expect water.absorb(:east_deep, :surface) == 105
  expect water.absorb(:east_deep, :deep) == 85
  expect water.absorb(:west_deep, :deep) == 110
  expect water.heads == [0, 0, 0, 1, 0, 3, 0, 0, 0]
}
