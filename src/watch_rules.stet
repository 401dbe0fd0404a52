// The terms that a Watch's claims are written in. None of this runs.
part of watch

// Whether `sites` are enough, and each has a trigger within the spread after an event's lead-in,
// which ends just as a trigger begins.
spec fn is_agreed(session: Watch, from: Int, sites: Set<Text>) -> Bool {
  first = from + session.settings.lead
  sites.size >= session.settings.sites
    and session.stations.any(each => each.next_onset() == first)
    and every site in sites {
      agreement.is_shaking(site, session.stations, first, first + session.settings.spread)
    }
}

// Whether a station accepts a line's values, apart from the `ignored` that it was already past.
spec fn takes_line(
  before: Station,
  after: Station,
  start: Int,
  values: [i32],
  ignored: Int,
) -> Bool {
  period = before.info.period
  is_extended(before.accepted(), after.accepted(), start, period, values, ignored)
    and after.heard_at == max(before.heard_at, start)
    and every i in 0..values.size { (i < ignored) == (start + i * period < before.known_until) }
}

// Whether a line has values, isn't its station's first, and begins more than 30 days past every
// stream.
spec fn is_stray(stations: [Station], name: Str, start: Int, values: [i32]) -> Bool {
  values.size > 0
    and (any each in stations { each.info.name == name and each.heard_at > start_of_time })
    and every each in stations { start > each.known_until + 30 * 24 * 60 * 60 * 1000 }
}

// Whether two separate sites have each begun a line at `time` or later.
spec fn two_sites_reached(stations: [Station], time: Int) -> Bool {
  any a in stations {
    any b in stations {
      a.info.site != b.info.site and min(a.heard_at, b.heard_at) >= time
    }
  }
}

// Whether what has left the stations between `before` and `after` is just what's in `report`.
spec fn hands_out(before: [Station], after: [Station], report: Report?) -> Bool {
  after.size == before.size and every i in 0..before.size {
    after[i].info == before[i].info
      and after[i].judged == before[i].judged + triggers_in(report, before[i].info)
      and after[i].clipped() == before[i].clipped() + samples_in(report, before[i].info)
  }
}

// Whether the stations have taken in nothing between `before` and `after`.
spec fn has_same_input(before: [Station], after: [Station]) -> Bool {
  after.size == before.size and every i in 0..before.size {
    identical(after[i].detector, before[i].detector)
      and after[i].known_until == before[i].known_until
      and after[i].heard_at == before[i].heard_at
  }
}

// Whether that station's detector found `trigger`, with no gap in it or too soon before it, and it
// lasted at least `shortest`.
spec fn Watch.has_detected(self, station: StationInfo, trigger: Trigger) -> Bool {
  trigger.end - trigger.onset >= @settings.shortest and any each in @stations {
    each.info == station
      and each.detector.found.has(trigger)
      and is_clear_of_gaps(
        trigger,
        each.accepted(),
        station.period,
        each.detector.run_in,
        @settings,
      )
  }
}

// Whether a clip could begin at `from`, since nothing from there on is forgotten or clipped.
spec fn can_clip_from(station: Station, from: Int) -> Bool {
  station.recording.whole_from <= from and every sample in station.clipped() { sample.time < from }
}

// Whether a station has forgotten none of an event's clip, and sent none from beyond its end.
spec fn is_clipping(station: Station, open: Event) -> Bool {
  station.recording.whole_from <= open.from
    and every sample in station.clipped() { sample.time < open.to }
    and every sample in station.held() { sample.time >= open.sent_until }
}

// Whether its clips from `from` on are just its samples until `to`, and it can accept no others.
spec fn has_whole_clip(station: Station, from: Int, to: Int) -> Bool {
  since(station.clipped(), from) == between(station.accepted(), from, to)
    and to <= station.known_until
}

// Whether `report` may come while `before` is under way, and leaves `after` under way.
spec fn follows(before: Event?, report: Report?, after: Event?, settings: Settings) -> Bool {
  match (before, report, after) {
    (none, none | some(:lone(_, _)), none) => true
    (none, some(:event(number, from, _)), some(begun)) =>
      begun.number == number and begun.from == from and begun.to == from + settings.lead
    (some(was), none | some(:lone(_, _)), some(open)) => is_same_clip(was, open, was.to)
    (some(was), some(:clip(number, _, _)), some(open)) =>
      number == was.number and is_same_clip(was, open, was.to)
    (some(was), some(:onset(number, _, trigger)), some(open)) => number == was.number
      and was.from <= trigger.onset - settings.lead
      and is_same_clip(was, open, max(was.to, trigger.end + trigger.waited + settings.tail))
    (some(was), some(:done(number, to)), none) => number == was.number and to == was.to
    else => false
  }
}

spec fn is_same_clip(was: Event, open: Event, to: Int) -> Bool {
  open.number == was.number and open.from == was.from and open.to == to
}

// Whether an onset falls in some agreement, or a lone trigger in none. Either way, every trigger
// that could agree with it has to be resolved.
spec fn Watch.is_right_verdict(self, report: Report) -> Bool {
  match report {
    :onset(_, _, trigger) => @is_in_agreement(trigger) and @is_past_spread(trigger)
    :lone(_, trigger) => not @is_in_agreement(trigger) and @is_past_spread(trigger)
    else => true
  }
}

spec fn Watch.is_in_agreement(self, trigger: Trigger) -> Bool {
  any start in trigger.onset - @settings.spread..=trigger.onset {
    is_agreement(@stations, start, @settings)
  }
}

// Whether every station is past a trigger's spread, and has no open or deferred trigger that began
// by its end.
spec fn Watch.is_past_spread(self, trigger: Trigger) -> Bool {
  until = trigger.onset + @settings.spread
  every each in @stations {
    each.known_until > until
      and not (each.detector.onset() is some(open) and open <= until)
      and not (each.detector.deferred() is some(deferred) and deferred.onset <= until)
  }
}

spec fn Watch.has_ended(self) -> Bool {
  every each in @stations { each.known_until >= end_of_time }
}

// Whether every agreement that starts by `last` ends by `until`.
spec fn covers_agreements(stations: [Station], settings: Settings, last: Int, until: Int) -> Bool {
  every start: Int {
    if start <= last and is_agreement(stations, start, settings) {
      start + settings.spread <= until
    }
  }
}
