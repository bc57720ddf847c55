// Writes numbers so that they fit the screen, however far the expedition gets.

// Writes a number in at most five columns, rounding down.
pub fn short(number: Size) -> Text {
  var scaled = number
  for suffix in ["", "k", "M", "G", "T"] {
    if scaled < 10_000 { return "{scaled}{suffix}" }
    scaled /= 1000
  }

  "{scaled}P"
}

pub type Detail = exact | rounded

pub fn Detail.write(self, number: Size) -> Text {
  if self is :exact { number.with_commas() } else { short(number) }
}

// Figures are exact for as long as their line has room for them.
pub fn detail_for(exact_line: Str, columns: Size) -> Detail {
  if exact_line.char_count() <= columns { :exact } else { :rounded }
}

expect [9999, 10_000, 9_999_999, 12_345_678].map(n => short(Size(n)))
  == ["9999", "10k", "9999k", "12M"]
