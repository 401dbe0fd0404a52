// What an analyst says before the samples: the stations, and how to judge them. Every time and
// length of time in this program is in milliseconds.
import ./band { Band, Frequency }

pub const max_stations = 256
pub const max_period = 1000
const hour = 3_600_000

pub type Span = Int where 0 <= it <= 24 * hour
pub type Window = Int where 1 <= it <= hour
pub type Ratio = F64 where 1.0 <= it <= 1000.0
pub type SiteCount = Int where 2 <= it <= max_stations

// The time from one of a station's samples to the next.
pub type Period = Int where 1 <= it <= max_period

pub data Settings {
  sites: SiteCount = 3,       // how many separate sites an event needs
  spread: Span = 10_000,      // how far apart their onsets may be
  short: Window = 1000,       // the window for recent shaking
  long: Window = 30_000,      // the window for the background
  trigger: Ratio = 3.0,       // recent shaking over the background, to begin a trigger
  release: Ratio = 1.5,       // the same, to end it
  shortest: Span = 0,         // briefer shaking is a crack, and not a trigger
  longest: Window = 180_000,  // a trigger is ended after this long
  lead: Span = 10_000,        // how long a clip runs before the first onset
  tail: Span = 5000,          // how long it runs after the last trigger or its wait ends
  wait: Span = 60_000,        // how far a station may fall behind before it counts as having a gap
  bridge: Span = 10_000,      // the longest gap across which a station keeps its background
}

pub data StationInfo { name: Text, site: Text, period: Period }

pub type Setup {
  pub readonly settings: Settings = Settings {},
  pub readonly stations: List<StationInfo> = [],
  band_for_all: Band? = none,
  own_bands: Map<Text, Band?> = Map(),  // by station, where none is a choice to have no band
}
  claim every i in 0..@stations.size {
    every j in 0..i { @stations[i].name != @stations[j].name }
  }

pub fn Setup.new() -> Setup { Setup {} }

// Why a client's line can't be accepted. It's sent to the client, and ends the session.
pub data Refusal { reason: Text }

pub fn refuse(take reason: Text) -> never fails Refusal { fail Refusal { reason } }

pub fn Setup.set(edit self, name: Str, value: Str) fails Refusal {
  match name {
    "sites" => @settings.sites = site_count(value)
    "spread" => @settings.spread = span(value)
    "short" => @settings.short = window(value)
    "long" => @settings.long = window(value)
    "trigger" => @settings.trigger = ratio(value)
    "release" => @settings.release = ratio(value)
    "shortest" => @settings.shortest = span(value)
    "longest" => @settings.longest = window(value)
    "lead" => @settings.lead = span(value)
    "tail" => @settings.tail = span(value)
    "wait" => @settings.wait = span(value)
    "bridge" => @settings.bridge = span(value)
    else => refuse("unknown setting")
  }
}

fn site_count(text: Str) -> SiteCount fails Refusal {
  SiteCount.of(whole_number(text)) else refuse("expected 2 to {max_stations} sites")
}

fn span(text: Str) -> Span fails Refusal {
  Span.of(whole_number(text)) else refuse("expected 0 to {24 * hour} ms")
}

fn window(text: Str) -> Window fails Refusal {
  Window.of(whole_number(text)) else refuse("expected 1 to {hour} ms")
}

fn ratio(text: Str) -> Ratio fails Refusal {
  number = text.to_float() else refuse("expected a number")
  Ratio.of(number) else refuse("expected a ratio from 1 to 1000")
}

pub fn whole_number(text: Str) -> Int fails Refusal {
  text.to_int() else refuse("expected a whole number")
}

// `rate` is in samples a second.
pub fn Setup.add_station(edit self, name: Str, site: Str, rate: Int) fails Refusal {
  if not is_name(name) or not is_name(site) {
    refuse("a name is 1 to 64 letters, digits, dots, dashes or underscores")
  }

  if not (1 <= rate <= 1000) or 1000 % rate != 0 { refuse("the rate has to divide 1000") }
  if @stations.any(station => station.name == name) { refuse("{name} is already declared") }
  if @stations.size >= max_stations { refuse("more than {max_stations} stations") }
  @stations.push(StationInfo { name, site, period: 1000 / rate })
}

fn is_name(text: Str) -> Bool {
  1 <= text.size <= 64 and text.bytes.all(c => c.is_letter() or c.is_digit() or "._-".has(c))
}

// `words` are the rest of a `band` line: `off` or two frequencies, and then any stations.
pub fn Setup.choose_band(edit self, words: [Str]) fails Refusal {
  choice = if words is ["off", ..] { none } else { parse_band(words) else refuse(bad_band) }
  names = words[if choice is none { 1 } else { 2 }..]
  if names.is_empty() { @band_for_all = choice }

  // A line can repeat a name so often that looking each up would hold up other sessions.
  for name in Set.of(names) {
    if not @stations.any(station => station.name == name) { refuse("unknown station") }
    @own_bands[name] = choice
  }
}

const bad_band = "expected a band from 0.01 to 400, with HIGH at least twice LOW"

fn parse_band(words: [Str]) -> Band? {
  [low, high, ..] = words else return none
  chosen = Band {
    low: try Frequency.of(try low.to_float()),
    high: try Frequency.of(try high.to_float()),
  }

  if chosen.is_wide_enough() { chosen } else { none }
}

// The band that a station listens in, which ends at two fifths of its rate at the most.
pub fn Setup.band_of(self, station: StationInfo) -> Band? {
  chosen = try (@own_bands.get(station.name) else @band_for_all)
  Band { ..chosen, high: min(chosen.high, 400.0 / F64(station.period)) }
}

// Refuses a setup whose parts don't fit together. They can come in any order, so this is last.
pub fn Setup.check(self) fails Refusal {
  claim if succeeds {
    @settings.long >= 5 * @settings.short
      and not (@settings.trigger >= F64(@settings.long) / F64(@settings.short))
      and @settings.shortest <= @settings.longest
  }

  // A background of just a sample or two would make triggers out of noise after each gap.
  if @settings.long < 5 * @settings.short { refuse("long has to be at least 5 times short") }
  if @stations.first_where(station => station.period > @settings.short) is some(slow) {
    refuse("short is less than one sample of {slow.name}")
  }

  if @settings.trigger <= @settings.release { refuse("trigger has to be more than release") }

  site_total = Set.of(@stations.map(station => station.site)).size
  if site_total < @settings.sites {
    refuse("an event needs {@settings.sites} sites, and the stations are at {site_total}")
  }

  // The background rises until a trigger begins, so lasting shaking tops out below this ratio.
  if @settings.trigger >= F64(@settings.long) / F64(@settings.short) {
    refuse("trigger has to be less than long over short")
  }

  for station in @stations {
    heard = @band_of(station) else continue
    if not heard.is_wide_enough() { refuse("{station.name} is too slow for its band") }
    if heard.is_under_cycles(@settings.short, 0.5) {
      refuse("short is less than half a cycle of {station.name}'s band")
    }
  }

  // Shaking is ended after `longest`, so the strongest quake would be taken for a crack.
  if @settings.shortest > @settings.longest { refuse("shortest has to be at most longest") }
}
