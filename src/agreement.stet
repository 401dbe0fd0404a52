// Decides whether enough separate sites shook together.
import ./setup { Settings }
import ./station { Station }

// Only `find` makes one, and an event can't begin without one.
pub type Agreement {
  pub readonly sites: Set<Text>,
  pub readonly until: Int,  // the last onset that's within the spread
}

// Whether the next trigger of some station at `site` begins from `from` to `until`, inclusive.
pub spec fn is_shaking(site: Text, stations: [Station], from: Int, until: Int) -> Bool {
  any each in stations {
    each.info.site == site and each.next_onset() is some(onset) and from <= onset <= until
  }
}

// Whether enough sites have a trigger that begins within the spread after `start`. This goes by all
// the resolved triggers, whether or not they've been judged.
pub spec fn is_agreement(stations: [Station], start: Int, settings: Settings) -> Bool {
  opaque
  any sites: Set<Text> {
    sites.size >= settings.sites and every site in sites {
      has_triggered(site, stations, start, start + settings.spread)
    }
  }
}

pub spec fn has_triggered(site: Text, stations: [Station], from: Int, until: Int) -> Bool {
  any each in stations { each.info.site == site and each.has_onset(from, until) }
}

// Looks for agreement within the spread after `first`, which is the earliest onset that's queued.
pub fn find(stations: [Station], first: Int, settings: Settings) -> Agreement? {
  claim if result is some(found) {
    found.sites.size >= settings.sites
      and found.until == first + settings.spread
      and every site in found.sites { is_shaking(site, stations, first, found.until) }
  }

  claim (result is none)
    == (shaking_sites(stations, first, first + settings.spread).size < settings.sites)

  // What it finds is an agreement, and it misses none whose triggers are all still queued.
  claim if result is not none { is_agreement(stations, first, settings) }
  claim every start: Int {
    if start <= first
        and is_agreement(stations, start, settings)
        and every each in stations { each.is_queued_from(start, first) } {
      result is not none
    }
  }

  until = first + settings.spread
  sites = shaking_sites(stations, first, until)
  prove every start: Int {
    if start <= first
        and is_agreement(stations, start, settings)
        and every each in stations { each.is_queued_from(start, first) } {
      sites.size >= settings.sites
    }
  } by {
    none_is_missed(stations, start, first, settings, sites)
  }

  if sites.size >= settings.sites { Agreement { sites, until } } else { none }
}

fn shaking_sites(stations: [Station], from: Int, until: Int) -> Set<Text> {
  claim every site: Text { result.has(site) == is_shaking(site, stations, from, until) }

  var sites = Set<Text>()
  for each in stations {
    if each.next_onset() is some(onset) and from <= onset <= until { sites.add(each.info.site) }
  }

  sites
}

pub proof fn none_without_triggers(stations: [Station], settings: Settings) {
  require every each in stations { each.detector.found.is_empty() }
  claim every start: Int { not is_agreement(stations, start, settings) }
}

// New triggers undo no agreement, and make none that ends before they begin.
pub proof fn same_agreements(
  before: [Station],
  after: [Station],
  settings: Settings,
  new_from: Int,
) {
  require after.size == before.size and every i in 0..before.size {
    (was, found) = (before[i].detector.found, after[i].detector.found)
    after[i].info == before[i].info
      and was.is_prefix_of(found)
      and every j in was.size..found.size { found[j].onset >= new_from }
  }

  claim every start: Int {
    if is_agreement(before, start, settings) { is_agreement(after, start, settings) }
  }

  claim every start: Int {
    if start + settings.spread < new_from and is_agreement(after, start, settings) {
      is_agreement(before, start, settings)
    }
  }
}

proof fn none_is_missed(
  stations: [Station],
  start: Int,
  first: Int,
  settings: Settings,
  shaking: Set<Text>,
) {
  require start <= first and is_agreement(stations, start, settings)
  require every each in stations { each.is_queued_from(start, first) }
  require every site: Text {
    shaking.has(site) == is_shaking(site, stations, first, first + settings.spread)
  }

  claim shaking.size >= settings.sites

  // A queue is in order, so if any of its triggers is in the agreement, its first one is.
  prove every each in stations {
    if each.has_onset(start, start + settings.spread) {
      each.next_onset() is some(onset) and first <= onset <= start + settings.spread
    }
  }

  // So the sites that agree are all among those that are shaking.
  prove every sites: Set<Text> {
    if every site in sites {
      has_triggered(site, stations, start, start + settings.spread)
    } {
      sites.size <= shaking.size
    }
  }
}
