// The event that's under way. It takes in later agreements whose clips would overlap its own, so
// that every clip has its whole lead-in and no sample is in two.
import ./agreement { Agreement }
import ./detector { Trigger }
import ./setup { Settings }

// A longer clip is sent in pieces, so that a swarm of aftershocks needn't fit in memory.
const piece_length = 60_000

pub type Event {
  pub readonly number: Int,
  pub readonly from: Int,          // where its clip begins
  pub readonly to: Int,            // where its clip ends, going by the triggers so far
  pub readonly agreed_until: Int,  // a trigger that begins by then is part of it
  pub readonly sent_until: Int,    // where the next piece of its clip begins
}

pub fn Event.new(number: Int, onset: Int, agreed: Agreement, settings: Settings) -> Event {
  from = onset - settings.lead
  Event { number, from, to: onset, agreed_until: agreed.until, sent_until: from }
}

pub fn Event.renew(edit self, agreed: Agreement) { @agreed_until = agreed.until }

pub fn Event.add(edit self, trigger: Trigger, settings: Settings) {
  @to = max(@to, trigger.end + trigger.waited + settings.tail)
}

// Whether no trigger that begins at `now` or later could join it.
pub fn Event.is_over(self, now: Int, settings: Settings) -> Bool {
  now > @agreed_until and now - settings.lead >= @to
}

// Returns the end of the next piece of its clip, if that's ready. All samples before `now` are in.
pub fn Event.ready_piece(self, now: Int, settings: Settings) -> Int? {
  // A piece never includes time that's outside the event, or whose samples may be still to come.
  claim if result is some(end) { @sent_until < end <= min(@to, now) }

  // An event isn't over and out of pieces until its whole clip has been sent.
  claim if result is none and @is_over(now, settings) { @sent_until >= @to }

  end = @sent_until + piece_length
  if end <= min(@to, now) { return end }
  if @is_over(now, settings) and @sent_until < @to { @to } else { none }
}

pub fn Event.mark_sent(edit self, until: Int) { @sent_until = until }
