// Numbers as staff type them, where a comma only ever separates thousands.
import ./money { Dollars }

// Reads "2400" or "2,400".
pub fn whole(typed: Str) -> Int? { (try without_commas(typed.trim())).parse_digits(10) }

// Reads "1250.5" or "$1,250.50", but no sign or exponent, as in "+5" or "1e3". "1.000" isn't read
// either, since it may have been meant as a thousand.
pub fn dollars(typed: Str) -> Dollars? {
  amount = without_dollar_sign(typed)
  if not amount.bytes.all(byte => byte is '0'..='9' | ',' | '.') { return none }
  (units, fraction) = amount.cut('.')
  digits = try without_commas(units)
  cents = fraction else return Dollars.read(digits)
  if cents.size > 2 { none } else { Dollars.read("{digits}.{cents}") }
}

// Reads "1000", "$1,000" or "$1,000.00".
pub fn whole_dollars(typed: Str) -> Int? {
  amount = without_dollar_sign(typed)
  whole(amount.strip_suffix(".00") else amount)
}

// Reads "4" or "4%".
pub fn whole_percent(typed: Str) -> Int? { whole(typed.trim().strip_suffix("%") else typed) }

fn without_dollar_sign(typed: Str) -> Str { (typed.trim().strip_prefix("$") else typed).trim() }

// A comma anywhere else may be a slip or a decimal mark, so it isn't guessed at.
fn without_commas(typed: Str) -> Text? {
  parts = typed.split(',').list()
  if parts.size == 1 { return typed }
  is_grouped = 1 <= parts[0].size <= 3
    and not parts[0].starts_with("0")
    and parts[1..].all(part => part.size == 3)
  if is_grouped { parts.join("") } else { none }
}
