test risk_style {
  0   => good
  9   => good
  10  => caution
  49  => caution
  50  => danger
  100 => danger
}

test amount {
  :cod, 0        => "0"
  :cod, 99       => "0.0"
  :cod, 100      => "0.1"
  :cod, 9_900    => "9.9"
  :cod, 9_999    => "9.9"
  :cod, 10_000   => "10"
  :cod, 10_999   => "10"
  :redfish, 7001 => "7001"
}

test "money is rounded down to a thousand kroner" (kroner: i32) {
  expect money(kroner).strip_suffix("k") is some(digits)
    and digits.to_int() is some(shown)
    and shown * 1000 <= kroner < shown * 1000 + 1000
}
