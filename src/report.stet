// What the server tells the analyst, and how it's written.
import ./detector { Trigger }
import ./setup { StationInfo }

// `number` says which event the report is about.
pub type Report =
  | event(number: Int, from: Int, sites: Set<Text>)
  | onset(number: Int, station: StationInfo, trigger: Trigger)
  | done(number: Int, to: Int)
  | lone(station: StationInfo, trigger: Trigger)

pub fn Report.lines(self) -> Text {
  match self {
    :event(number, from, sites) => "event {number} {from} {sites.keys().sorted().join(" ")}\n"
    :onset(number, station, trigger) => "onset {number} {describe(station, trigger)}\n"
    :done(number, to) => "done {number} {to}\n"
    :lone(station, trigger) => "lone {describe(station, trigger)}\n"
  }
}

fn describe(station: StationInfo, trigger: Trigger) -> Text {
  "{station.name} {station.site} {trigger.onset} {trigger.end}"
}
