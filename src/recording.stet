// The samples of one station that a clip may still need. A clip takes its samples out, so no later
// clip can repeat them.
import ./sample { Sample, between, since, start_of_time }

pub type Recording {
  pub readonly held: Deque<Sample> = Deque(),
  pub readonly latest: Int = start_of_time,  // the time of the last sample that was added
  peak_size: Size = 0,                       // the most that `held` has had since it last shrank
  pub readonly added: ProofOnly<List<Sample>> = proof_only([]),
  pub readonly clipped: ProofOnly<List<Sample>> = proof_only([]),
  pub readonly whole_from: ProofOnly<Int> = proof_only(Int.min_value()),  // past all it forgot
}
  // Through all the clips so far, and on through what's held, no time comes twice.
  claim is_in_order(@clipped + @held.items())
  claim every sample in @clipped + @held.items() { sample.time <= @latest }

  // From `whole_from` on, each sample that was added has been clipped or is still held.
  claim since(@clipped + @held.items(), @whole_from) == since(@added, @whole_from)

pub spec fn is_in_order(samples: [Sample]) -> Bool {
  every i in 0..samples.size {
    every j in i + 1..samples.size { samples[i].time < samples[j].time }
  }
}

pub fn Recording.new() -> Recording { Recording {} }

pub fn Recording.add(edit self, sample: Sample) {
  require sample.time > @latest
  claim @held.items() == old @held.items() + [sample] and @added == old @added + [sample]

  @held.push_back(sample)
  @added = proof_only(@added + [sample])
  @latest = sample.time
  @peak_size = max(@peak_size, @held.size)
}

// Removes and returns the samples from `from` until just before `to`, and forgets earlier ones.
pub fn Recording.cut(edit self, from: Int, to: Int) -> List<Sample> {
  require from <= to
  claim result == old @held.items().filter(sample => from <= sample.time < to)
  claim @held.items() == old @held.items().filter(sample => sample.time >= to)
  claim @clipped == old @clipped + result and @added == old @added
  claim if every sample in old @held.items() { sample.time >= from } {
    @whole_from == old @whole_from
  }

  spec whole = @held.items()
  @forget_before(from)
  samples = remove_before(edit @held, to)
  proof filter_twice(whole, from, to)
  @clipped = proof_only(@clipped + samples)
  samples
}

pub fn Recording.forget_before(edit self, time: Int) {
  claim @held.items() == old @held.items().filter(sample => sample.time >= time)
  claim @clipped == old @clipped and @added == old @added
  claim @whole_from <= max(old @whole_from, time)
  claim if every sample in old @held.items() { sample.time >= time } {
    @whole_from == old @whole_from
  }

  forgotten = remove_before(edit @held, time)
  @whole_from = proof_only(if forgotten.is_empty() { @whole_from } else { max(@whole_from, time) })
  proof since_later(@clipped + old @held.items(), @added, old @whole_from, @whole_from)
  proof earlier_removed(@clipped, forgotten, @held.items(), @whole_from)

  // Otherwise each station in turn could keep the memory of a session's largest backlog.
  if @held.size < @peak_size / 4 {
    @held.shrink_to_fit()
    @peak_size = @held.size
  }
}

fn remove_before(edit held: Deque<Sample>, time: Int) -> List<Sample> {
  proved require is_in_order(held.items())
  claim result + held.items() == old held.items()
  claim result == old held.items().filter(sample => sample.time < time)
  claim held.items() == old held.items().filter(sample => sample.time >= time)

  var removed = List<Sample>()
  while held.first() is some(sample) and sample.time < time {
    invariant removed + held.items() == old held.items()

    removed.push(sample)
    held.pop_front()
  }

  proof split_at_time(removed, held.items(), time)
  removed
}

// If nothing from `from` on is forgotten, what's clipped from there is the front of what was added.
pub proof fn clipped_so_far(recording: Recording, from: Int, to: Int) {
  require recording.whole_from <= from
  require every sample in recording.clipped { sample.time < to }
  claim since(recording.clipped, from) + between(recording.held.items(), from, to)
    == between(recording.added, from, to)

  // What's kept and what was added are the same from `from` on, and so also from there until `to`.
  kept = recording.clipped + recording.held.items()
  since_later(kept, recording.added, recording.whole_from, from)
  between_of_since(kept, from, to)
  between_of_since(recording.added, from, to)  // This is the other side of that equality.
}

proof fn between_of_since(samples: [Sample], from: Int, to: Int) {
  claim between(since(samples, from), from, to) == between(samples, from, to)
}

proof fn since_later(a: [Sample], b: [Sample], from: Int, later: Int) {
  require from <= later and since(a, from) == since(b, from)
  claim since(a, later) == since(b, later)

  filter_twice(a, from, later)
  filter_twice(b, from, later)
}

proof fn earlier_removed(a: [Sample], b: [Sample], c: [Sample], from: Int) {
  require every sample in b { sample.time < from }
  claim since(a + (b + c), from) == since(a + c, from)
}

proof fn split_at_time(a: [Sample], b: [Sample], time: Int) {
  require every sample in a { sample.time < time }
  require every sample in b { sample.time >= time }
  claim (a + b).filter(sample => sample.time < time) == a
  claim (a + b).filter(sample => sample.time >= time) == b

  filter_all(a, sample => sample.time < time)
}

proof fn filter_twice(samples: [Sample], from: Int, to: Int) {
  require from <= to
  claim samples.filter(sample => sample.time >= from).filter(sample => sample.time < to)
    == samples.filter(sample => from <= sample.time < to)
  claim samples.filter(sample => sample.time >= from).filter(sample => sample.time >= to)
    == samples.filter(sample => sample.time >= to)

  if samples.size > 0 { filter_twice(samples[..samples.size - 1], from, to) }
}
