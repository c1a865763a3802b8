// A variant is a shader with a value for each of its settings.
import ./units { Name }

pub data Setting { name: Name, value: Name }

// The settings are in order of name, so two variants are equal whatever order they were sent in.
pub data Variant { shader: Name, settings: List<Setting> }
  where every i in 1..settings.size { settings[i - 1].name < settings[i].name }

// Returns none if two settings have the same name.
pub fn variant_of(shader: Name, take settings: List<Setting>) -> Variant? {
  settings.sort_by(setting => setting.name[..])
  for i in 1..settings.size {
    if settings[i - 1].name == settings[i].name { return none }
  }

  Variant { shader, settings }
}

// Writes the variant as the protocol does. A name can't hold any of the separators, so different
// variants have different texts.
pub fn Variant.text(self) -> Text {
  if @settings.is_empty() { return "{@shader} -" }
  "{@shader} {@settings.map(setting => "{setting.name}={setting.value}").join(",")}"
}

pub proof fn same_settings_are_equal(a: [Setting], b: [Setting]) {
  require every i in 1..a.size { a[i - 1].name < a[i].name }
  require every i in 1..b.size { b[i - 1].name < b[i].name }
  require every setting in a { b.has(setting) }
  require every setting in b { a.has(setting) }
  claim a == b

  prove every i in 1..a.size { a[0].name < a[i].name }

  if a.size > 0 and b.size > 0 { same_settings_are_equal(a[1..], b[1..]) }
}
