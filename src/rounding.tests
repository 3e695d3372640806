test three_digits {
  0.0, :point      => "0"
  1234.0, :point   => "1240"
  1230.0, :point   => "1230"
  219.01, :point   => "220"
  999.2, :point    => "1000"
  1000.0, :point   => "1000"
  99.95, :point    => "100"
  9.991, :comma    => "10,0"
  1.495, :comma    => "1,50"
  0.3351, :point   => "0.336"
  1.231e-9, :point => "0.00000000124"
  1.231e24, :point => "1240000000000000000000000"
}

test as_given {
  0.0, :point                => "0"
  1.1 * 60.0, :point         => "66"
  9.0 * 0.001, :comma        => "0,009"
  0.000001 * 0.001, :point   => "0.000000001"
  999_999_999.999999, :point => "999999999.999999"
}
