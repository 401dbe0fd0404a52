// What the server tells the analyst, and how it's written.
import ./detector { Trigger }
import ./sample { Sample }
import ./setup { StationInfo }

// `number` says which event the report is about.
pub type Report =
  | event(number: Int, from: Int, sites: Set<Text>)
  | onset(number: Int, station: StationInfo, trigger: Trigger)
  | clip(number: Int, station: StationInfo, samples: List<Sample>)
  | done(number: Int, to: Int)
  | lone(station: StationInfo, trigger: Trigger)

// The trigger that a report gives for this station, if any.
pub spec fn triggers_in(report: Report?, station: StationInfo) -> [Trigger] {
  match report {
    some(:onset(_, named, trigger)) | some(:lone(named, trigger)) if named == station => [trigger]
    else => []
  }
}

// The samples that a report gives for this station.
pub spec fn samples_in(report: Report?, station: StationInfo) -> [Sample] {
  if report is some(:clip(_, named, samples)) and named == station { samples } else { [] }
}

pub fn Report.lines(self) -> Text {
  match self {
    :event(number, from, sites) => "event {number} {from} {sites.keys().sorted().join(" ")}\n"
    :onset(number, station, trigger) => "onset {number} {describe(station, trigger)}\n"
    :clip(number, station, samples) => clip_lines(number, station, samples)
    :done(number, to) => "done {number} {to}\n"
    :lone(station, trigger) => "lone {describe(station, trigger)}\n"
  }
}

fn describe(station: StationInfo, trigger: Trigger) -> Text {
  "{station.name} {station.site} {trigger.onset} {trigger.end}"
}

// Writes a line for each unbroken run of samples, so that a gap stays a gap.
fn clip_lines(number: Int, station: StationInfo, samples: [Sample]) -> Text {
  var text = ""
  for i, each in samples {
    if i == 0 or each.time != samples[i - 1].time + station.period {
      if i > 0 { text.push('\n') }
      text.add("clip {number} {station.name} {each.time}")
    }

    text.push(' ')
    text.add_int(each.value)
  }

  if not samples.is_empty() { text.push('\n') }
  text
}
