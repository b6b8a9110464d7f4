// Writes figures in French. They have the English leaflet's digits, with other marks between them.
import big { Integer }
import ./fraction { Fraction, grouped }

pub const no_break = "\u{a0}"

pub fn number(amount: Fraction) -> Text { with_french_marks(amount.text()) }

pub fn percentage(rate: Fraction) -> Text { "{number(rate.in_percent())}{no_break}%" }

pub fn money(amount: Fraction) -> Text { "{with_french_marks(amount.money())}{no_break}€" }

pub fn euros(amount: Integer) -> Text { "{with_french_marks(grouped(amount))}{no_break}€" }

fn with_french_marks(figure: Str) -> Text { figure.replace(".", ",").replace(" ", no_break) }
