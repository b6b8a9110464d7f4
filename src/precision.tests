import ./helpers { fraction }

// Returns the amount as it's shown, and whether that has changed it.
fn show_as(precision: Precision, top: Int, bottom: Int) -> (Text, Bool) {
  amount = fraction(top, bottom)
  (precision.shown(amount).money(), precision.changes(amount))
}

test show_as {
  :cents, 100, 3         => ("33.33", true)
  :cents, -200, 3        => ("-66.67", true)
  :cents, 125, 1_000     => ("0.13", true)
  :cents, -125, 1_000    => ("-0.12", true)
  :cents, 2_499, 1_000   => ("2.50", true)
  :cents, 999_996, 1_000 => ("1 000", true)
  :cents, -4, 1_000      => ("0", true)
  :cents, -5, 1_000      => ("0", true)
  :cents, 2_500, 1_000   => ("2.50", false)
  :cents, -21, 3         => ("-7", false)
  :exact, 100, 3         => ("100/3", false)
  :exact, -125, 1_000    => ("-0.125", false)
}
