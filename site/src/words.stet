// How figures and lists are printed.

// Prints a weight that's in tenths of a tonne, as in "12.3".
pub fn figure(tenths: Int) -> Text {
  sign = if tenths < 0 { "−" } else { "" }
  "{sign}{tenths.abs() / 10}.{tenths.abs() % 10}"
}

pub fn tonnes(tenths: Int) -> Text { "{figure(tenths)} t" }

expect [0, 7, 1230, -5].map(tonnes) == ["0.0 t", "0.7 t", "123.0 t", "−0.5 t"]
