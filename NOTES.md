# Notes

## Open questions
- **Should a kept background ever expire?** It's kept across any run of short gaps, but can't follow
  the wind while only a sample or two arrive at a time. If the wind nearly triples meanwhile, the
  station may settle just under `trigger`, and the next gust is an onset. That bends rule 4. It took
  over two minutes of such a link, in 7 of 30,000 drawn cases, and a large `bridge` has the same
  risk. The alternative is to learn again after `long` without settling, which loses more quakes.
- **Is a background frozen for shaking that began while it was being learned?** It's taken not to
  be, even if a short gap comes after the learning has ended, so that the gap doesn't lengthen the
  wait.

## Rules that always hold
1. An event needs triggers from the agreed number of separate sites within the allowed spread,
   however many sensors one site has.
2. Whenever that many sites do trigger within the spread, I get an event. Every trigger is reported
   once, as an onset or as a lone trigger.
3. A clip has the samples that I sent, exactly and at their own times, from the lead-in to the tail.
   No sample comes back twice.
4. A gap of any length never makes a trigger, nor a second onset for the same shaking, whatever
   offset the signal resumes at. The end of the learning or settling is never taken for an onset.
5. A disturbance doesn't raise the background that it's measured against while its trigger lasts.
6. How I interleave the stations or split their lines doesn't change the results, as long as no
   station falls more than `wait` behind or jumps 30 days ahead. If samples aren't used, I'm told.
7. A line that's ignored for being too far ahead changes no other answer.

## Other rules
- A background of less than one count is taken as one, so a flat signal doesn't trigger on a
  flicker.
- A trigger that a gap ends still counts, with its own onset.
- Shaking that begins in a short gap is taken to begin when it reaches `trigger` afterward.
- While a station settles, shaking can raise its background but not lower it. Learning doesn't end
  until a fifth of `long` has been settled signal, so on a link that hardly lets a station settle,
  it takes more than `long`. Without these two, a run of short gaps would break rule 4.
- For the first `short` after a short gap, shaking only reaches `trigger` if it would when spread
  over a whole `short`. So a loud sample or two doesn't start a wait.
- An onset exactly `spread` after another agrees with it.
- If a sample is sent twice, the first value stands.
- One site's wrong clock can't by itself make other sites late. But once it's believed, that site
  counts as one of the two that can, and the 30 days are measured from its stream.
- A line with no values counts as a station's first data line.
- Once its session is over, a client that's still sending has 4 minutes to read its last reports, or
  60 s from when it falls silent. A line that it sends after that resets the connection.
- A shutdown gives a client 4 s to read its reports. Then it's reset, maybe partway through a line.
- An `event` line names the sites that began the event. Others may join it, in `onset` lines.
- A `lone` line can come between an event's lines. The event's clip may still hold its samples.
- Names are 1 to 64 letters, digits, dots, dashes or underscores, and their case matters.
- Times lie within 10^15 ms of zero, and may be negative. `short`, `long` and `longest` go up to an
  hour, the other lengths of time up to a day, and ratios up to 1000.
