// Whom to ring about each service. They're kept apart from the network, so that the code which cuts
// it and lays it out is never given them.
import crc

// A service goes by its name, as its `services:` line spells it.
pub type Contacts { by_name: Map<Text, Text> = Map() }

pub fn Contacts.new() -> Contacts {
  claim every name: Text { result.of(name) is none }

  Contacts {}
}

pub fn Contacts.of(self, name: Str) -> Text? { @by_name.get(name) }

// Returns false if the service already has a different contact.
pub fn Contacts.add(edit self, name: Str, contact: Str) -> Bool {
  claim result == ((old self).of(name) is not some(earlier) or earlier == contact)
  claim if result { @of(name) == contact }

  // No service loses its contact, or gets one that was meant for another.
  claim every other: Text {
    if other != name or (old self).of(other) is not none { @of(other) == (old self).of(other) }
  }

  @by_name.get_or_insert(name, contact) == contact
}

// A checksum of who has which contact, whatever order they were given in. It's none if nobody does.
pub fn Contacts.fingerprint(self) -> Text? {
  if @by_name.is_empty() { return none }
  crc.crc64(0, @by_name.map((name, contact) => "{name}\n{contact}\n").sorted().join("")).hex(16)
}
