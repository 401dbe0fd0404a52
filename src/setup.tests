const readme: [u8] = embed "../README.md"

// The name and the default in each row of README.md's table of settings.
fn documented_defaults() -> List<(Text, Text)> {
  text = readme.utf8_lossy()
  rows = text.cut_text("| Setting | Default | Meaning |\n|-|-|-|\n").1 else panic("no such table")
  rows.cut_text("\n\n").0.lines().map(row => {
    ["|", name, "|", value, ..] = row.words().list() else panic("not a row of the table")
    ("{name.trim_chars("`")}", "{value}")
  })
}

// No two of these are alike, and none is a default.
const unusual_values: List<(Text, Text)> = [
  ("sites", "4"),
  ("spread", "11"),
  ("short", "12"),
  ("long", "13"),
  ("trigger", "14.5"),
  ("release", "15.5"),
  ("longest", "16"),
  ("lead", "17"),
  ("tail", "18"),
  ("wait", "19"),
  ("bridge", "20"),
]

fn settings_after(changes: [(Text, Text)]) -> Settings {
  var declared = Setup()
  for (name, value) in changes { declared.set(name, value) }
  declared.settings
}

test "each name sets its own setting and no other, in any order" {
  expect settings_after(each(unusual_values, unusual_values.reversed())) == Settings {
    sites: 4,
    spread: 11,
    short: 12,
    long: 13,
    trigger: 14.5,
    release: 15.5,
    longest: 16,
    lead: 17,
    tail: 18,
    wait: 19,
    bridge: 20,
  }
}

test "every default is the one in README.md" {
  // The unusual values come first, so that a setting with no row can't pass.
  expect settings_after(unusual_values + documented_defaults()) == Setup().settings
}

test "each setting takes both ends of its range, and nothing beyond them" {
  cases: List<(List<Text>, List<Text>, List<Text>)> = [
    (["sites"], ["2", "256"], ["1", "257"]),
    (["spread", "lead", "tail", "wait", "bridge"], ["0", "86400000"], ["-1", "86400001"]),
    (["short", "long", "longest"], ["1", "3600000"], ["0", "3600001"]),
    (["trigger", "release"], ["1", "1000"], ["0.999", "1000.001", "nan", "NaN", "inf"]),
  ]

  for (names, taken, refused) in cases {
    for name in names {
      for value in taken { expect settings_after([(name, value)]) succeeds }
      for value in refused { expect settings_after([(name, value)]) fails Refusal { .. } }
    }
  }
}
