// The event that's under way. It takes in later agreements whose clips would overlap its own, so
// that every clip has its whole lead-in and no sample is in two.
import ./agreement { Agreement }
import ./detector { Trigger }
import ./setup { Settings }

pub type Event {
  pub readonly number: Int,
  pub readonly from: Int,          // where its clip begins
  pub readonly to: Int,            // where its clip ends, going by the triggers so far
  pub readonly agreed_until: Int,  // a trigger that begins by then is part of it
}

pub fn Event.new(number: Int, onset: Int, agreed: Agreement, settings: Settings) -> Event {
  Event { number, from: onset - settings.lead, to: onset, agreed_until: agreed.until }
}

pub fn Event.renew(edit self, agreed: Agreement) { @agreed_until = agreed.until }

pub fn Event.add(edit self, trigger: Trigger, settings: Settings) {
  @to = max(@to, trigger.end + settings.tail)
}

// Whether no trigger that begins at `now` or later could join it.
pub fn Event.is_over(self, now: Int, settings: Settings) -> Bool {
  now > @agreed_until and now - settings.lead >= @to
}
