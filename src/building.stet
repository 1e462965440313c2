// The building, as the treasurer records it.

// Lower case isn't allowed, since "a-301" would share nothing with "A-301".
pub type Apartment = Text where is_apartment(it), "must be 1 to 16 capitals, digits and hyphens"

fn is_apartment(text: Str) -> Bool {
  1 <= text.size <= 16 and text.bytes.all(byte => byte is 'A'..='Z' | '0'..='9' | '-')
}

// The treasurer chooses it, as in "bathroom-stack-a".
pub type FixtureId = Text
  where is_fixture_id(it), "must be 1 to 64 small letters, digits and hyphens"

fn is_fixture_id(text: Str) -> Bool {
  1 <= text.size <= 64 and text.bytes.all(byte => byte is 'a'..='z' | '0'..='9' | '-')
}

pub type FixtureKind = pipe | wall
pub data Fixture { kind: FixtureKind, apartments: List<Apartment> }

pub type Symptom = leak | seepage | blockage | low_pressure | smell | noise | crack | loose_plaster

// One symptom in one fixture. It's the same fault whichever apartment notices it.
pub data Fault { fixture: Text, symptom: Symptom }

pub fn Fault.key(self) -> (Text, Text) { (@fixture, @symptom.name) }

expect is_fixture_id("bathroom-stack-1")
expect not is_fixture_id(each("", "Stack", "a/b"))
expect is_apartment("A-301")
expect not is_apartment(each("", "a-301", "A 301", "12345678901234567"))
