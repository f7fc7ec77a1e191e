test rounded {
  0.0          => "0"
  0.0000123456 => "0.0000123"
  1.0          => "1.00"
  -12.345      => "-12.3"
  98765.4      => "98765"
  1e-20        => "1e-20"
}
