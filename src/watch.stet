// Puts a session's streams together. Triggers are judged in the order of their onsets, and only
// once no sample that's still to come could change the verdict. So the reports don't depend on how
// the streams were interleaved.
import ./agreement { is_agreement, same_agreements }
import ./detector { Trigger, is_clear_of_gaps }
import ./event { Event }
import ./recording
import ./report { Report, samples_in, triggers_in }
import ./sample { Time, between, end_of_time, max_time, since, start_of_time }
import ./setup { Refusal, Settings, Setup, StationInfo, max_period, refuse }
import ./station { Station, is_extended, is_valid_line }

part watch_rules, watch_proofs

// Samples that are further than this past every stream come from a wrong clock.
const max_jump = 30 * 24 * 3_600_000

pub type Watch {
  settings: Settings,
  stations: List<Station>,
  current: Event? = none,
  pub readonly event_count: Int = 0,
  pub readonly lone_count: Int = 0,
  judged_until: ProofOnly<Int> = proof_only(start_of_time),  // no earlier onset is left to judge
  last_judged: ProofOnly<Int> = proof_only(2 * start_of_time),  // the onset that was judged last
  agreed_until: ProofOnly<Int> = proof_only(2 * start_of_time),  // where the last agreement ends
}
  // Each station has a name of its own, and detects by the session's settings.
  claim every i in 0..@stations.size {
    every j in 0..i { @stations[i].info.name != @stations[j].info.name }
  }

  claim every each in @stations { identical(each.detector.settings, @settings) }

  // No session runs with too brief a background, or a `trigger` or `shortest` that's out of reach.
  claim @settings.long >= 5 * @settings.short
  claim not (@settings.trigger >= F64(@settings.long) / F64(@settings.short))
  claim @settings.shortest <= @settings.longest

  claim start_of_time <= @judged_until <= end_of_time
  claim every each in @stations { each.is_judged_until(@judged_until) }

  // Nothing is forgotten that the event under way needs, or the lead-in of one that's to come.
  claim match @current {
    some(open) => open.from <= open.sent_until <= min(open.to, @judged_until)
      and open.from <= @judged_until - @settings.lead
      and every each in @stations { is_clipping(each, open) }
    none => every each in @stations { can_clip_from(each, @judged_until - @settings.lead) }
  }

  // An event ends well before the end of time.
  claim if @current is some(open) {
    max(open.to - @settings.tail, open.agreed_until - @settings.spread) <= max_time + max_period
  }

  // Triggers are judged in order, each once every trigger in its spread is resolved.
  claim @last_judged <= @judged_until and every each in @stations {
    @last_judged + @settings.spread < each.resolved_until()
      and every trigger in each.judged { trigger.onset <= @last_judged }
  }

  // No agreement has been passed over, and the event under way rests on a real one.
  claim covers_agreements(@stations, @settings, @last_judged, @agreed_until)
  claim match @current {
    some(open) => open.agreed_until == @agreed_until
      and @agreed_until - @settings.spread <= @judged_until
      and is_agreement(@stations, @agreed_until - @settings.spread, @settings)
    none => @agreed_until < @judged_until
  }

  // No trigger or clip leaves a station, and no event begins or ends, except in a report.
  claim every method except [next_report, judge] {
    hands_out(old @stations, @stations, none) and @current == old @current
  }

pub fn Watch.new(declared: Setup) -> Watch fails Refusal {
  claim if succeeds {
    identical(result.settings, declared.settings)
      and result.stations.map(each => each.info) == declared.stations
  }

  declared.check()
  settings = declared.settings
  stations = declared.stations.map(info => Station(info, settings, declared.band_of(info)))
  proof agreement.none_without_triggers(stations, settings)
  Watch { settings, stations }
}

// Takes a station's consecutive samples, and returns how many at the front were ignored.
pub fn Watch.receive(edit self, name: Str, start: Time, values: [i32]) -> Int fails Refusal {
  claim succeeds == any each in old @stations {
    each.info.name == name and is_valid_line(start, values.size, each.info.period)
  }

  claim if fails { identical(self, old self) }

  // A line that's too far ahead is ignored whole, and leaves no trace.
  claim if succeeds and is_stray(old @stations, name, start, values) {
    result == values.size and identical(self, old self)
  }

  // Any other line's samples go to the station that's named, and to no other.
  claim if succeeds and not is_stray(old @stations, name, start, values) {
    every i, was in old @stations {
      if was.info.name == name {
        takes_line(was, @stations[i], start, values, result)
      } else {
        @stations[i].accepted() == was.accepted() and @stations[i].heard_at == was.heard_at
      }
    }
  }

  // Unless its own line takes it there, a station is only moved on to `wait` behind two sites.
  claim every i, was in old @stations {
    until = @stations[i].known_until
    until == was.known_until
      or (was.info.name == name and until <= start + values.size * was.info.period)
      or two_sites_reached(@stations, until + @settings.wait)
  }

  // No station is waited for any longer than that.
  claim every time: Int {
    if succeeds
        and not is_stray(old @stations, name, start, values)
        and two_sites_reached(@stations, time) {
      every each in @stations { each.known_until >= time - @settings.wait }
    }
  }

  index = @stations.find_where(each => each.info.name == name) else refuse("unknown station")
  is_too_far_ahead = @stations.all(each => start > each.known_until + max_jump)
  if is_too_far_ahead and not values.is_empty() and @stations[index].has_sent_line() {
    @stations[index].check_line(start, values.size)
    return values.size
  }

  ignored = @stations[index].receive(start, values)

  // A dead station mustn't hold up the rest.
  horizon = network_time(@stations) - @settings.wait
  for edit each in @stations { each.skip_to(horizon) }
  proof same_agreements(old @stations, @stations, @settings, @last_judged + @settings.spread + 1)
  ignored
}

// The latest time at which two separate sites have each begun a line. It takes two, or one site's
// wrong clock would make all the others late. It goes by where lines begin, so that lines that come
// in order of time are never late, however long they are.
fn network_time(stations: [Station]) -> Int {
  claim result == start_of_time or two_sites_reached(stations, result)
  claim every time: Int {
    if two_sites_reached(stations, time) { time <= result }
  }

  leader = stations.max_by(each => each.heard_at) else panic("a session has stations")
  var time = start_of_time
  for index, each in stations {
    invariant every i in 0..index {
      stations[i].info.site == leader.info.site or stations[i].heard_at <= time
    }

    if each.heard_at > time and each.info.site != leader.info.site { time = each.heard_at }
  }

  time
}

pub fn Watch.held_samples(self) -> Int { @stations.sum(each => each.recording.held.size) }

// Ends every stream, so that all the remaining reports are due.
pub fn Watch.finish(edit self) {
  claim @has_ended()
  claim every i in 0..@stations.size { @stations[i].accepted() == (old @stations)[i].accepted() }

  for edit each in @stations { each.skip_to(end_of_time) }
}

// Returns none if nothing more can be said until more samples come.
pub fn Watch.next_report(edit self) -> Report? {
  claim if result is some(:event(_, from, sites)) { is_agreed(old self, from, sites) }
  claim hands_out(old @stations, @stations, result) and has_same_input(old @stations, @stations)
  claim follows(old @current, result, @current, @settings)

  // A trigger is part of an event just if it falls in an agreement, and that verdict is final.
  claim if result is some(report) { (old self).is_right_verdict(report) }

  claim if result is some(:clip(_, station, _)) {
    any each in @stations { each.info == station }
  }

  // An event's clip begins empty.
  claim if result is some(:event(_, from, _)) {
    every each in @stations { since(each.clipped(), from) == [] }
  }

  // It's only done once it has every sample of its stretch of time, and no more can be accepted.
  claim if result is some(:done(_, to)) and old @current is some(open) {
    every each in @stations { has_whole_clip(each, open.from, to) }
  }

  // Neither a gap nor a crack ever counts as a trigger.
  claim if result is some(:onset(_, station, trigger) | :lone(station, trigger)) {
    (old self).has_detected(station, trigger)
  }

  // No verdict is put off, and once the streams have ended, nothing is left unreported.
  claim if result is none {
    every each in @stations {
      every trigger in each.triggers.items() { not @is_past_spread(trigger) }
    }
  }

  claim if result is none and (old self).has_ended() {
    @current is none and every each in @stations {
      each.judged == each.detector.found
        and each.detector.onset() is none
        and each.detector.deferred() is none
    }
  }

  resolved = resolved_until(@stations)
  (earliest, onset) = earliest_trigger(@stations)

  // Every trigger that begins before this has been judged.
  now = min(resolved, onset)
  @judged_until = proof_only(now)
  if edit @current is some(open) {
    if next_clip(edit open, edit @stations, now, @settings) is some(clip) { return clip }
    if open.is_over(now, @settings) {
      prove every each in @stations { has_whole_clip(each, open.from, open.to) } by {
        recording.clipped_so_far(each.recording, open.from, open.to)
        filter_none(each.held(), sample => open.from <= sample.time < open.to)
      }

      done = Report.done(open.number, open.to)
      @current = none
      return done
    }
  }

  if onset + @settings.spread < resolved { return @judge(earliest, onset) }

  // Once the streams have ended, any trigger that was left would just have been judged.
  prove if (old self).has_ended() { resolved == end_of_time }
  prove if (old self).has_ended() {
    onset == end_of_time and every each in old @stations { each.triggers.is_empty() }
  }

  // With no event under way, only the lead-in of a future one is worth keeping.
  if @current is none { @forget_before(now - @settings.lead) }
  none
}

// Every trigger that begins before this time is resolved, at every station.
fn resolved_until(stations: [Station]) -> Int {
  claim result <= end_of_time and every each in stations { result <= each.resolved_until() }
  claim result == end_of_time or any each in stations { result == each.resolved_until() }

  var resolved = end_of_time
  for each in stations { resolved = min(resolved, each.resolved_until()) }
  resolved
}

// The index of the station whose queued trigger is earliest, and its onset or else `end_of_time`.
fn earliest_trigger(stations: [Station]) -> (Int, Int) {
  claim every each in stations {
    every trigger in each.triggers.items() { result.1 <= trigger.onset <= max_time + max_period }
  }

  claim result.1 == end_of_time
    or (0 <= result.0 < stations.size
      and stations[result.0].next_onset() == result.1
      and result.1 <= max_time + max_period)

  var earliest = 0, onset = end_of_time
  for index, each in stations {
    if each.next_onset() is some(time) and time < onset {
      onset = time
      earliest = index
    }
  }

  (earliest, onset)
}

fn Watch.forget_before(edit self, time: Int) {
  proved require @current is none and time <= @judged_until - @settings.lead
  claim has_same_input(old @stations, @stations)
  claim every each in @stations {
    every sample in each.held() { sample.time >= time }
  }

  for edit each in @stations { each.forget_before(time) }
}

// Returns one station's share of the piece of the clip that's ready, if there is one.
fn next_clip(edit open: Event, edit stations: [Station], now: Int, settings: Settings) -> Report? {
  proved require every i in 0..stations.size {
    every j in 0..i { stations[i].info.name != stations[j].info.name }
  }

  proved require every each in stations { is_clipping(each, open) }
  claim every each in stations { is_clipping(each, open) }
  claim hands_out(old stations, stations, result) and has_same_input(old stations, stations)
  claim every start: Int {
    is_agreement(stations, start, settings) == is_agreement(old stations, start, settings)
  }

  claim is_same_clip(old open, open, old open.to) and open.agreed_until == old open.agreed_until
  claim old open.sent_until <= open.sent_until <= max(old open.sent_until, min(open.to, now))
  claim match result {
    some(report) => report is :clip(number, station, _)
      and number == open.number
      and any each in stations { each.info == station }
    none => open.ready_piece(now, settings) is none
  }

  while open.ready_piece(now, settings) is some(end) {
    if edit stations.first_where(each => each.has_sample_before(end)) is some(found) {
      samples = found.cut(open.sent_until, end)
      return :clip(open.number, found.info, samples)
    }

    open.mark_sent(end)
  }

  none
}

// Judges the earliest of all the triggers, which is at the station with this index.
fn Watch.judge(edit self, index: Int, onset: Int) -> Report {
  proved require 0 <= index < @stations.size and @stations[index].next_onset() == onset
  proved require onset == @judged_until
  proved require every each in @stations { onset + @settings.spread < each.resolved_until() }
  claim (old self).is_right_verdict(result)
  claim if result is :event(_, from, sites) { is_agreed(old self, from, sites) }
  claim hands_out(old @stations, @stations, result) and has_same_input(old @stations, @stations)
  claim follows(old @current, result, @current, @settings)
  claim if result is :event(_, from, _) {
    every each in @stations { can_clip_from(each, from) }
  }

  claim result is not (:clip(_, _, _) | :done(_, _))
  claim if result is :onset(_, station, trigger) | :lone(station, trigger) {
    (old self).has_detected(station, trigger)
  }

  // A trigger is never dismissed if it's the first of an agreement, or within an earlier one.
  claim if result is :lone(_, _) {
    agreement.find(old @stations, onset, @settings) is none
      and not (old @current is some(open) and onset <= open.agreed_until)
  }

  prove every start: Int {
    if start > @last_judged {
      every each in @stations { each.is_queued_from(start, onset) }
    }
  }

  if agreement.find(@stations, onset, @settings) is some(agreed) {
    if edit @current is some(open) {
      open.renew(agreed)
      @agreed_until = proof_only(agreed.until)
    } else {
      // The trigger stays where it is, to be the event's first onset.
      @event_count += 1
      begun = Event(@event_count, onset, agreed, @settings)
      @forget_before(begun.from)
      @current = begun
      @agreed_until = proof_only(agreed.until)
      proof same_agreements(old @stations, @stations, @settings, end_of_time)
      return :event(begun.number, begun.from, agreed.sites)
    }
  }

  prove covers_agreements(old @stations, @settings, onset, @agreed_until)
  trigger = @stations[index].pop_trigger()
  prove trigger.onset == onset
  prove (old self).is_in_agreement(trigger) == (onset <= @agreed_until)
  @last_judged = proof_only(onset)
  proof same_agreements(old @stations, @stations, @settings, end_of_time)
  if edit @current is some(open) and onset <= open.agreed_until {
    open.add(trigger, @settings)
    return :onset(open.number, @stations[index].info, trigger)
  }

  @lone_count += 1
  :lone(@stations[index].info, trigger)
}
