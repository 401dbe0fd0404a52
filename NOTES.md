# Notes

## Open questions
- **Is weak shaking over if it dips to `release` just after a gap?** It's taken to be, as README.md
  says. But recent shaking is taken afresh there, so noise that hovers just above `release` can dip
  where the whole signal didn't, and get a second onset when it rises again. That bends rules 4 and
  9. For noise at 3 to 5 times the background, it took up to 1 gap in 100 where the band was an
  octave or `short` was 3 or 4 samples, and about 1 in 50,000 with `band 2 8` at rate 40. It happens
  with no band too. The alternative is a stricter end to a wait, which would lose more quakes.

## Rules that always hold
1. An event needs triggers from the agreed number of separate sites within the allowed spread,
   however many sensors one site has.
2. Whenever that many sites do trigger within the spread, I get an event. Every trigger is reported
   once, as an onset or as a lone trigger.
3. A clip has the samples that I sent, exactly and at their own times, from the lead-in to the tail.
   No sample comes back twice.
4. A gap of any length never makes a trigger, nor a second onset for the same shaking, whatever
   offset the signal resumes at. The end of the learning or settling is never taken for an onset.
   A kept background is believed until it expires: `long` plus `bridge` with no settled sample.
5. A disturbance doesn't raise the background that it's measured against while its trigger lasts.
6. How I interleave the stations or split their lines doesn't change the results, as long as no
   station falls more than `wait` behind or jumps 30 days ahead. If samples aren't used, I'm told.
7. A line that's ignored for being too far ahead changes no other answer.
8. A band changes only which triggers its own station finds. Clips still hold my raw samples.
9. Starting the filter never makes a trigger, nor a second onset for the same shaking, whatever
   offset, swell or hum the signal resumes in.

## Other rules
- A background of less than one count is taken as one, so a flat signal doesn't trigger on a
  flicker.
- A trigger that a gap ends still counts, with its own onset.
- Shaking that begins in a short gap is taken to begin when it reaches `trigger` afterward.
- While a station settles, shaking can raise its background but not lower it. Learning doesn't end
  until a fifth of `long` has been settled signal, so on a link that hardly lets a station settle,
  it takes more than `long`. Without these two, a run of short gaps would break rule 4.
- For the first `short` after a short gap, shaking only reaches `trigger` if it would when spread
  over a whole `short`. So a loud sample or two doesn't start a wait.
- With a band, that `short` begins after the run-in, and its first sample already counts as shaking.
- With a band, a wait doesn't end while the filter may still be ringing by more than both the recent
  shaking and the background. That's judged from its first cycle, and how fast it fades. Otherwise
  very strong swell could cancel steady shaking for a moment, and break rule 9.
- A gap in a station's first run-in is long, since it has had no settled sample. A gap in a later
  run-in is judged like any other, even if that run-in follows a long gap.
- A band for all stations also covers those that are declared after it.
- An onset exactly `spread` after another agrees with it.
- If a sample is sent twice, the first value stands.
- One site's wrong clock can't by itself make other sites late. But once it's believed, that site
  counts as one of the two that can, and the 30 days are measured from its stream.
- A line with no values counts as a station's first data line.
- Once its session is over, a client that's still sending has 4 minutes to read its last reports, or
  60 s from when it falls silent. A line that it sends after that resets the connection.
- A shutdown gives a client 4 s to read its reports. Then it's reset, maybe partway through a line.
- An `event` line names the sites that began the event. Others may join it, in `onset` lines.
- A `lone` line can come between an event's lines. The event's clip may still hold its samples.
- Names are 1 to 64 letters, digits, dots, dashes or underscores, and their case matters.
- Times lie within 10^15 ms of zero, and may be negative. `short`, `long` and `longest` go up to an
  hour, the other lengths of time up to a day, and ratios up to 1000.
