// The seven bars of a digit, and the ten forms that they can make.

pub type Digit = Int where 0 <= it <= 9

// `x` and `y` locate a bar's middle, in half bars from its digit's top left corner.
pub table Bar | x: Int | y: Int {
  top         | 1      | 0
  upper_left  | 0      | 1
  upper_right | 2      | 1
  middle      | 1      | 2
  lower_left  | 0      | 3
  lower_right | 2      | 3
  bottom      | 1      | 4
}

pub const all_digits: List<Digit> = [0, 1, 2, 3, 4, 5, 6, 7, 8, 9]

// Whether the bar is lit in the digit's form. The page draws its forms from this table too.
pub table is_in_form(bar: Bar, digit: Digit) -> Bool {
  :top         | 1 or 4                     => false
  :upper_left  | 1 or 2 or 3 or 7           => false
  :upper_right | 5 or 6                     => false
  :middle      | 0 or 1 or 7                => false
  :lower_left  | 1 or 3 or 4 or 5 or 7 or 9 => false
  :lower_right | 2                          => false
  :bottom      | 1 or 4 or 7                => false
  _            | _                          => true
}

pub fn form(digit: Digit) -> List<Bar> {
  // The small digits on the page are drawn from this, so they're the forms that count.
  claim every bar: Bar { result.has(bar) == is_in_form(bar, digit) }

  Bar.all.filter(bar => is_in_form(bar, digit))
}

// The digit that these bars spell, if they spell one.
pub fn read(lit: [Bar]) -> Digit? {
  // A digit counts when its form has just these bars, and at no other time.
  claim every digit: Digit {
    (result == digit) == every bar: Bar { lit.has(bar) == is_in_form(bar, digit) }
  }

  all_digits.first_where(digit => Bar.all.all(bar => lit.has(bar) == is_in_form(bar, digit)))
}

// Whether these bars could become the digit, if the right ones were added.
pub fn could_become(lit: [Bar], digit: Digit) -> Bool {
  claim result == every bar: Bar { not lit.has(bar) or is_in_form(bar, digit) }

  Bar.all.all(bar => not lit.has(bar) or is_in_form(bar, digit))
}
