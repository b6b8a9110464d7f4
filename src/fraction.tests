import ./helpers { fraction }

fn text_of(top: Int, bottom: Int) -> Text { fraction(top, bottom).text() }

test text_of {
  0, 7          => "0"
  999, 1        => "999"
  -1_234_567, 1 => "-1 234 567"
  22, 200       => "0.11"
  -1, 1024      => "-0.0009765625"
  12_345, 10    => "1 234.5"
  -20_000, 6    => "-10 000/3"
  1, 3_000      => "1/3 000"
}

test "money has two places unless it's whole or needs more" {
  expect fraction(12_345, 10).money() == "1 234.50"
  expect fraction(600, 100).money() == "6"
  expect fraction(1, 8).money() == "0.125"
}

type Denominator = Int where 1 <= it <= 2_000

test "what's written is never rounded" (top: i32, bottom: Denominator) {
  written = text_of(top, bottom).replace(" ", "")
  (decimal, divisor) = written.cut('/')
  places = (decimal.cut('.').1 else "").size
  digits = decimal.replace(".", "").to_int() else panic("not a number")
  scale = Int(10).pow(places) * ((divisor else "1").to_int() else panic("not a number"))
  expect i128(digits) * bottom == i128(top) * scale
}
