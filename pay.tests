test annualize {
  41_250, :weekly      => 2_145_000
  41_250, :biweekly    => 1_072_500
  41_250, :semimonthly => 990_000
  41_250, :monthly     => 495_000
  41_250, :annual      => 41_250
  0, :weekly           => 0
  max_pay, :weekly     => 9_223_372_036_854_775_800
}

test dollars {
  0           => "$0.00"
  5           => "$0.05"
  99_999      => "$999.99"
  123_456_750 => "$1,234,567.50"
}
