// Puts a session's streams together. Triggers are judged in the order of their onsets, and only
// once no sample that's still to come could change the verdict. So the reports don't depend on how
// the streams were interleaved.
import ./agreement
import ./detector { Trigger }
import ./event { Event }
import ./report { Report, triggers_in }
import ./sample { Time, end_of_time, is_unbroken, start_of_time }
import ./setup { Refusal, Settings, Setup, StationInfo, refuse }
import ./station { Station }

pub type Watch {
  settings: Settings,
  stations: List<Station>,
  current: Event? = none,
  pub readonly event_count: Int = 0,
  pub readonly lone_count: Int = 0,
}
  // Each station has a name of its own, and detects by the session's settings.
  claim every i in 0..@stations.size {
    every j in 0..i { @stations[i].info.name != @stations[j].info.name }
  }

  claim every each in @stations { identical(each.detector.settings, @settings) }

  // No trigger leaves a station except in a report.
  claim every method except [next_report, judge] { hands_out(old @stations, @stations, none) }

// Whether what has left the stations between `before` and `after` is just what's in `report`.
spec fn hands_out(before: [Station], after: [Station], report: Report?) -> Bool {
  after.size == before.size and every i in 0..before.size {
    after[i].info == before[i].info
      and after[i].judged == before[i].judged + triggers_in(report, before[i].info)
  }
}

// Whether that station's detector found `trigger`, with no gap in it or for a long window before.
spec fn Watch.has_detected(self, station: StationInfo, trigger: Trigger) -> Bool {
  any each in @stations {
    each.info == station
      and each.detector.found.has(trigger)
      and is_unbroken(each.accepted(), station.period, trigger.onset - @settings.long, trigger.end)
  }
}

pub fn Watch.new(declared: Setup) -> Watch fails Refusal {
  claim if succeeds {
    identical(result.settings, declared.settings)
      and result.stations.map(each => each.info) == declared.stations
  }

  declared.check()
  settings = declared.settings
  Watch { settings, stations: declared.stations.map(info => Station(info, settings)) }
}

// Takes a station's consecutive samples, and returns how many at the front were ignored.
pub fn Watch.receive(edit self, name: Str, start: Time, values: [i32]) -> Int fails Refusal {
  index = @stations.find_where(each => each.info.name == name) else refuse("unknown station")
  ignored = @stations[index].receive(start, values)

  // A dead station mustn't hold up the rest.
  horizon = network_time(@stations) - @settings.wait
  for edit each in @stations { each.skip_to(horizon) }
  ignored
}

// The latest time at which two separate sites have each begun a line. It takes two, or one site's
// wrong clock would make all the others late. It goes by where lines begin, so that lines that come
// in order of time are never late, however long they are.
fn network_time(stations: [Station]) -> Int {
  leader = stations.max_by(each => each.heard_at) else panic("a session has stations")
  var time = start_of_time
  for each in stations {
    if each.heard_at > time and each.info.site != leader.info.site { time = each.heard_at }
  }

  time
}

pub fn Watch.held_samples(self) -> Int { @stations.sum(each => each.recording.held.size) }

// Ends every stream, so that all the remaining reports are due.
pub fn Watch.finish(edit self) {
  for edit each in @stations { each.skip_to(end_of_time) }
}

// Whether `sites` are enough, and each has a trigger within the spread after an event's lead-in.
spec fn is_agreed(session: Watch, from: Int, sites: Set<Text>) -> Bool {
  first = from + session.settings.lead
  sites.size >= session.settings.sites and every site in sites {
    agreement.is_shaking(site, session.stations, first, first + session.settings.spread)
  }
}

// Returns none if nothing more can be said until more samples come.
pub fn Watch.next_report(edit self) -> Report? {
  claim if result is some(:event(_, from, sites)) { is_agreed(old self, from, sites) }
  claim hands_out(old @stations, @stations, result)

  // A gap never counts as a trigger.
  claim if result is some(:onset(_, station, trigger) | :lone(station, trigger)) {
    (old self).has_detected(station, trigger)
  }

  var settled = end_of_time, onset = end_of_time, earliest = 0
  for index, each in @stations {
    settled = min(settled, each.settled_until())
    if each.next_onset() is some(time) and time < onset {
      onset = time
      earliest = index
    }
  }

  // Every trigger that begins before this has been judged.
  now = min(settled, onset)
  if edit @current is some(open) {
    if next_clip(edit open, edit @stations, now, @settings) is some(clip) { return clip }
    if open.is_over(now, @settings) {
      done = Report.done(open.number, open.to)
      @current = none
      return done
    }
  }

  if onset + @settings.spread < settled { return @judge(earliest, onset) }

  // With no event under way, only the lead-in of a future one is worth keeping.
  if @current is none { @forget_before(now - @settings.lead) }
  none
}

fn Watch.forget_before(edit self, time: Int) {
  for edit each in @stations { each.forget_before(time) }
}

// Returns one station's share of the piece of the clip that's ready, if there is one.
fn next_clip(edit open: Event, edit stations: [Station], now: Int, settings: Settings) -> Report? {
  while open.ready_piece(now, settings) is some(end) {
    if edit stations.first_where(each => each.has_sample_before(end)) is some(found) {
      samples = found.cut(open.sent_until, end)
      return :clip(open.number, found.info, samples)
    }

    open.mark_sent(end)
  }

  none
}

// Judges the earliest of all the triggers, which is at the station with this index.
fn Watch.judge(edit self, index: Int, onset: Int) -> Report {
  claim if result is :event(_, from, sites) { is_agreed(old self, from, sites) }
  claim hands_out(old @stations, @stations, result)
  claim if result is :onset(_, station, trigger) | :lone(station, trigger) {
    (old self).has_detected(station, trigger)
  }

  // A trigger is never dismissed if it's the first of an agreement, or within an earlier one.
  claim if result is :lone(_, _) {
    agreement.find(old @stations, onset, @settings) is none
      and not (old @current is some(open) and onset <= open.agreed_until)
  }

  if agreement.find(@stations, onset, @settings) is some(agreed) {
    if edit @current is some(open) {
      open.renew(agreed)
    } else {
      // The trigger stays where it is, to be the event's first onset.
      @event_count += 1
      begun = Event(@event_count, onset, agreed, @settings)
      @forget_before(begun.from)
      @current = begun
      return :event(begun.number, begun.from, agreed.sites)
    }
  }

  trigger = @stations[index].pop_trigger()
  if edit @current is some(open) and onset <= open.agreed_until {
    open.add(trigger, @settings)
    return :onset(open.number, @stations[index].info, trigger)
  }

  @lone_count += 1
  :lone(@stations[index].info, trigger)
}
