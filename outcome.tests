test rounded {
  0.0, :down          => "0"
  0.0000123456, :down => "0.0000123"
  0.0000123456, :up   => "0.0000124"
  1.0, :down          => "1.00"
  1.0, :up            => "1.00"
  1.1, :up            => "1.10"
  4.35, :down         => "4.35"
  9.999, :down        => "9.99"
  9.999, :up          => "10.00"
  -12.345, :down      => "-12.4"
  -12.345, :up        => "-12.3"
  98765.4, :down      => "98765"
  98765.4, :up        => "98766"
  1e-20, :down        => "1e-20"
}

test "a positive bound is printed on its safe side, and within 1%" (digits: u32, shift: u8) {
  short = F64.from_decimal(Int(digits) + 1, Int(shift) % 32 - 20)
  number = each(short, short.nextafter(0.0), short.nextafter(F64.infinity()))
  below = rounded(number, :down).to_float() else panic("not a number")
  above = rounded(number, :up).to_float() else panic("not a number")
  expect number * 0.99 <= below <= number <= above <= number * 1.01
}
