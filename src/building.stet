// The building, as the treasurer records it.

// Lower case isn't allowed, since "a-301" would share nothing with "A-301".
pub type Apartment = Text where is_apartment(it), "must be 1 to 16 capitals, digits and hyphens"

fn is_apartment(text: Str) -> Bool {
  1 <= text.size <= 16 and text.bytes.all(byte => byte is 'A'..='Z' | '0'..='9' | '-')
}

expect is_apartment("A-301")
expect not is_apartment(each("", "a-301", "A 301", "12345678901234567"))
