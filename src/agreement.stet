// Decides whether enough separate sites shook together.
import ./setup { Settings }
import ./station { Station }

// Only `find` makes one, and an event can't begin without one.
pub type Agreement {
  pub readonly sites: Set<Text>,
  pub readonly until: Int,  // the last onset that's within the spread
}

// Whether the next trigger of some station at `site` begins from `from` to `until`, inclusive.
pub spec fn is_shaking(site: Text, stations: [Station], from: Int, until: Int) -> Bool {
  any each in stations {
    each.info.site == site and each.next_onset() is some(onset) and from <= onset <= until
  }
}

// Looks for agreement within the spread after `first`, which is the earliest onset that's waiting.
pub fn find(stations: [Station], first: Int, settings: Settings) -> Agreement? {
  claim if result is some(found) {
    found.sites.size >= settings.sites
      and found.until == first + settings.spread
      and every site in found.sites { is_shaking(site, stations, first, found.until) }
  }

  claim (result is none)
    == (shaking_sites(stations, first, first + settings.spread).size < settings.sites)

  until = first + settings.spread
  sites = shaking_sites(stations, first, until)
  if sites.size >= settings.sites { Agreement { sites, until } } else { none }
}

fn shaking_sites(stations: [Station], from: Int, until: Int) -> Set<Text> {
  claim every site: Text { result.has(site) == is_shaking(site, stations, from, until) }

  var sites = Set<Text>()
  for each in stations {
    if each.next_onset() is some(onset) and from <= onset <= until { sites.add(each.info.site) }
  }

  sites
}
