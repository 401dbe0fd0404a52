// What the server tells the analyst, and how it's written.
import ./detector { Trigger }
import ./setup { StationInfo }

pub type Report = lone(station: StationInfo, trigger: Trigger)

pub fn Report.lines(self) -> Text {
  match self {
    :lone(station, trigger) => "lone {describe(station, trigger)}\n"
  }
}

fn describe(station: StationInfo, trigger: Trigger) -> Text {
  "{station.name} {station.site} {trigger.onset} {trigger.end}"
}
