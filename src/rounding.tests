import ./helpers { fraction }

fn round_thousandths(thousandths: Int, direction: Direction, coin: Coin) -> Text {
  Rounding { direction, coin }.apply(fraction(thousandths, 1_000)).money()
}

test round_thousandths {
  1_499, :nearest, :euro  => "1"
  1_500, :nearest, :euro  => "2"
  -1_500, :nearest, :euro => "-1"
  -1_501, :nearest, :euro => "-2"
  1_999, :down, :euro     => "1"
  -1, :down, :euro        => "-1"
  1_001, :up, :euro       => "2"
  1_000, :up, :euro       => "1"
  1_095, :nearest, :cent  => "1.10"
  1_099, :down, :cent     => "1.09"
}
