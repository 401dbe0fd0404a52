// What follows from a Watch's claims. This is only for the prover, and nothing calls it.
part of watch

// Even before it's done, a clip is the accepted samples from its start, with none left out.
pub proof fn clip_is_faithful(session: Watch) {
  claim if session.current is some(open) {
    every each in session.stations {
      since(each.clipped(), open.from).is_prefix_of(between(each.accepted(), open.from, open.to))
    }
  }

  if session.current is some(open) {
    prove every each in session.stations {
      since(each.clipped(), open.from).is_prefix_of(between(each.accepted(), open.from, open.to))
    } by {
      recording.clipped_so_far(each.recording, open.from, open.to)
    }
  }
}
