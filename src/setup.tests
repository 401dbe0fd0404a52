const readme: [u8] = embed "../README.md"

// The name and the default in each row of README.md's table of settings.
fn documented_defaults() -> List<(Text, Text)> {
  text = readme.utf8_lossy()
  rows = text.cut_text("| Setting | Default | Meaning |\n|-|-|-|\n").1 else panic("no such table")
  rows.cut_text("\n\n").0.lines().map(row => {
    ["|", name, "|", value, ..] = row.words().list() else panic("not a row of the table")
    ("{name.trim_chars("`")}", "{value}")
  })
}

// No two of these are alike, and none is a default.
const unusual_values: List<(Text, Text)> = [
  ("sites", "4"),
  ("spread", "11"),
  ("short", "12"),
  ("long", "13"),
  ("trigger", "14.5"),
  ("release", "15.5"),
  ("longest", "16"),
  ("lead", "17"),
  ("tail", "18"),
  ("wait", "19"),
  ("bridge", "20"),
  ("shortest", "21"),
]

fn settings_after(changes: [(Text, Text)]) -> Settings {
  var declared = Setup()
  for (name, value) in changes { declared.set(name, value) }
  declared.settings
}

test "each name sets its own setting and no other, in any order" {
  expect settings_after(each(unusual_values, unusual_values.reversed())) == Settings {
    sites: 4,
    spread: 11,
    short: 12,
    long: 13,
    trigger: 14.5,
    release: 15.5,
    longest: 16,
    lead: 17,
    tail: 18,
    wait: 19,
    bridge: 20,
    shortest: 21,
  }
}

test "every default is the one in README.md" {
  // The unusual values come first, so that a setting with no row can't pass.
  expect settings_after(unusual_values + documented_defaults()) == Setup().settings
}

test "each setting takes both ends of its range, and nothing beyond them" {
  cases: List<(List<Text>, List<Text>, List<Text>)> = [
    (["sites"], ["2", "256"], ["1", "257"]),
    (
      ["spread", "lead", "tail", "wait", "bridge", "shortest"],
      ["0", "86400000"],
      ["-1", "86400001"],
    ),
    (["short", "long", "longest"], ["1", "3600000"], ["0", "3600001"]),
    (["trigger", "release"], ["1", "1000"], ["0.999", "1000.001", "nan", "NaN", "inf"]),
  ]

  for (names, taken, refused) in cases {
    for name in names {
      for value in taken { expect settings_after([(name, value)]) succeeds }
      for value in refused { expect settings_after([(name, value)]) fails Refusal { .. } }
    }
  }
}

// Three stations at separate sites, with these changes to the settings.
fn refusal_of(changes: [(Text, Text)]) -> Text? {
  var declared = Setup()
  for (name, value) in changes { declared.set(name, value) }
  for name in ["a", "b", "c"] { declared.add_station(name, name, 1000) }
  declared.check() catch Refusal(refusal) { return refusal.reason }
  none
}

test "a trigger is refused from exactly long over short, whatever the windows" {
  for short in [1, 7, 100, 1000, 3000] {
    for long in 5 * short..8 * short by 1 + short / 100 {
      // These are in thousandths, so that the right answer needs no rounding.
      edge = long * 1000 / short
      for trigger in [1501, edge - 1, edge, edge + 1, 1_000_000] {
        text = "{trigger / 1000}.{(trigger % 1000).zero_pad(3)}"
        refusal = refusal_of([("short", "{short}"), ("long", "{long}"), ("trigger", text)])
        if trigger * short < long * 1000 {
          expect refusal is none
        } else {
          expect refusal == "trigger has to be less than long over short"
        }
      }
    }
  }
}

test "every other fault in a setup is refused before a trigger that's out of reach" {
  cases: List<(Text, Text, Text)> = [
    ("long", "4999", "long has to be at least 5 times short"),
    ("release", "40", "trigger has to be more than release"),
    ("sites", "4", "an event needs 4 sites, and the stations are at 3"),
  ]

  for (name, value, reason) in cases {
    expect refusal_of([("trigger", "40"), (name, value)]) == reason
  }
}
