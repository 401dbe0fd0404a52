// Proves that `shortest` only takes triggers away. Two detectors start out differing just by their
// cracks, and no sample or gap changes that. This is only for the prover, and nothing calls it.
part of detector

// Whether two detectors differ only in `shortest`, which is 0 for `all`, and in the cracks that
// `sifted` has therefore left out.
spec fn differ_by_cracks(all: Detector, sifted: Detector) -> Bool {
  shortest = sifted.settings.shortest
  identical(all, Detector {
    ..sifted,
    settings: Settings { ..sifted.settings, shortest: 0 },
    activity: all.activity,
    found: all.found,
  })
    and sifted.activity == without_crack(all.activity, shortest)
    and sifted.found == all.found.filter(trigger => trigger.end - trigger.onset >= shortest)
}

spec fn without_crack(activity: Activity, shortest: Int) -> Activity {
  match activity {
    :waiting(wait) if wait.deferred is some(cut) and cut.end - cut.onset < shortest =>
      :waiting(Wait { ..wait, deferred: none })
    else => activity
  }
}

pub proof fn start_alike(settings: Settings, period: Period, band: Band?) {
  claim differ_by_cracks(
    Detector(Settings { ..settings, shortest: 0 }, period, band),
    Detector(settings, period, band),
  )
}

pub fn feed_both(edit all: Detector, edit sifted: Detector, sample: Sample) {
  proved require differ_by_cracks(all, sifted) and sample.time >= all.expected
  claim differ_by_cracks(all, sifted)

  _ = all.feed(sample)
  _ = sifted.feed(sample)
}

pub fn interrupt_both(edit all: Detector, edit sifted: Detector, until: Int) {
  proved require differ_by_cracks(all, sifted)
  claim differ_by_cracks(all, sifted)

  _ = all.interrupt(until)
  _ = sifted.interrupt(until)
}
