type Shader = water | rock
type Option = fog | rain | debug
type Choice = unset | off | on
data Sample { shader: Shader, choices: [Choice; 3] }

fn Sample.variant(self) -> Variant {
  var settings = List<Setting>()
  for i, option in Option.all {
    if @choices[i] is not :unset {
      settings.push(Setting { name: option.name, value: @choices[i].name })
    }
  }

  variants.variant_of(@shader.name, settings) else panic("the options have different names")
}

// A declaration without a shader is for all of them.
test "two variants merge exactly when each setting that they differ in is irrelevant" (
  samples: List<Sample>,
  declarations: List<(Shader?, Option)>,
) {
  var irrelevant = Irrelevant { declared: Set() }
  for (shader, option) in declarations {
    irrelevant.declared.add((shader?.name else "*", option.name))
  }

  groups = merge(samples.map(sample => sample.variant()), irrelevant)
  expect groups.flat_map(group => copy group.members).sorted()
    == List.filled_by(samples.size, i => i)

  for i, a in samples {
    for j, b in samples {
      are_equivalent = a.shader == b.shader and Option.all.all(option => {
        a.choices[Int(option)] == b.choices[Int(option)]
          or declarations.has((a.shader, option))
          or declarations.has((none, option))
      })

      expect groups.any(group => group.members.has(i) and group.members.has(j)) == are_equivalent
    }
  }
}

test "a merged variant keeps only the settings that matter" {
  samples = [
    Sample { shader: :water, choices: [:on, :off, :on] },
    Sample { shader: :rock, choices: [:on, :unset, :on] },
    Sample { shader: :water, choices: [:on, :off, :unset] },
  ]
  groups = merge(samples.map(sample => sample.variant()), Irrelevant {
    declared: Set.of([("water", "debug")]),
  })

  expect groups.map(group => group.variant.text())
    == ["water fog=on,rain=off", "rock debug=on,fog=on"]
}
