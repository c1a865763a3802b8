// A variant is a shader with a value for each of its settings.
import ./units { Name }

pub data Setting { name: Name, value: Name }

// The settings are in order of name, so two variants are equal whatever order they were sent in.
pub data Variant { shader: Name, settings: List<Setting> }
  where every i in 1..settings.size { settings[i - 1].name < settings[i].name }

// Returns none if two settings have the same name.
pub fn variant_of(shader: Name, take settings: List<Setting>) -> Variant? {
  settings.sort_by(setting => setting.name[..])
  for i in 1..settings.size {
    if settings[i - 1].name == settings[i].name { return none }
  }

  Variant { shader, settings }
}

// Writes the variant as the protocol does. A name can't hold any of the separators, so different
// variants have different texts.
pub fn Variant.text(self) -> Text {
  if @settings.is_empty() { return "{@shader} -" }
  "{@shader} {@settings.map(setting => "{setting.name}={setting.value}").join(",")}"
}
