test stand_in {
  "3", 2.5, :comma, true             => "2,5"
  "1.60", 1.6, :point, true          => none
  "42.0", 42.0 - 1e-14, :point, true => none
  "45,0", 45.0, :comma, false        => none
  "100.00", 150.0, :point, false     => "150"
}
