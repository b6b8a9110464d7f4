import ./helpers { fraction }

// Returns the figure as a number, as money and as a percentage. A `~` stands for a no-break space.
fn in_french(top: Int, bottom: Int) -> Text {
  amount = fraction(top, bottom)
  "{number(amount)} | {money(amount)} | {percentage(amount)}".replace("\u{a0}", "~")
}

test in_french {
  0, 1           => "0 | 0~€ | 0~%"
  5, 2           => "2,5 | 2,50~€ | 250~%"
  -1, 1_024      => "-0,0009765625 | -0,0009765625~€ | -0,09765625~%"
  12_345_675, 10 => "1~234~567,5 | 1~234~567,50~€ | 123~456~750~%"
  -10_000, 3     => "-10~000/3 | -10~000/3~€ | -1~000~000/3~%"
  1, 3_000       => "1/3~000 | 1/3~000~€ | 1/30~%"
}
