test stand_in {
  "3", 2.5, :comma, :at_most             => "2,5"
  "1.60", 1.6, :point, :at_most          => none
  "42.0", 42.0 - 1e-14, :point, :at_most => none
  "45,0", 45.0, :comma, :at_least        => none
  "100.00", 150.0, :point, :at_least     => "150"
}
