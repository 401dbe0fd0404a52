# Notes

## Open questions
None.

## Rules that always hold
1. I get an event just when the agreed number of separate sites trigger within the allowed spread,
   however many sensors one site has. Every trigger is reported once, as an onset or as a lone one.
2. A clip has the samples that I sent, exactly and at their own times, from the lead-in to the tail.
   No sample comes back twice. If a short gap ends one of its triggers, the tail follows the wait
   for that shaking. A silent station can't hold a clip up for good.
3. Neither a gap of any length nor starting the filter makes a trigger, or a second onset for the
   same shaking, whatever offset, swell or hum the signal resumes in. The end of the learning or
   settling is never taken for an onset, and strong shaking that begins in the learning gets none.
   README.md's limits give the exceptions, such as weak shaking that dips to `release`, and wind
   that rises while a kept background is still believed.
4. A trigger or a crack doesn't raise the background that it's measured against, from its onset to
   its end. Steady shaking that lasts for `longest` is the background from then on, and triggers no
   more.
5. How I interleave the stations or split their lines doesn't change the results, as long as no
   station falls more than `wait` behind or jumps 30 days ahead. If samples from before `end` aren't
   used, I'm told. A line that's ignored for being too far ahead changes no other answer.
6. A band changes only which triggers its own station finds.
7. `shortest` only takes away the shaking that's briefer than it, from its onset to its end. Such a
   crack gets no line, isn't in the totals, and has no part in an event. The triggers that are left
   have the onset and the end that they have with `shortest` at 0, where none is taken away.

## Other rules
**Triggers and gaps**
- A background of less than one count is taken as one, so a flat signal doesn't trigger on a
  flicker.
- Strong shaking in the learning is measured against the background as it was when recent shaking
  was last down to `release`. Its time counts toward the learning.
- Shaking that begins in a short gap is taken to begin when it reaches `trigger` afterward.
- While a station settles, shaking can raise its background but not lower it. Learning doesn't end
  until a fifth of `long` has been settled signal, so on a link that hardly lets a station settle,
  it takes more than `long`. Without these two, a run of short gaps would break rule 3.
- For the first `short` after a short gap, shaking only reaches `trigger` if it would when spread
  over a whole `short`. So a loud sample or two doesn't start a wait. With a band, that `short`
  begins after the run-in, and its first sample already counts as shaking.

**Bands**
- A wait doesn't end while the filter may still be ringing by more than both the recent shaking and
  the background. That's judged from its first cycle, and how fast it fades. Otherwise very strong
  swell could cancel steady shaking for a moment, and break rule 3.
- A gap in a station's first run-in is long, since it has had no settled sample. A gap in a later
  run-in is judged like any other, even if that run-in follows a long gap.
- A band for all stations also covers those that are declared after it.

**Events**
- An onset exactly `spread` after another agrees with it.
- An `event` line names the sites that began the event. Others may join it, in `onset` lines.
- A `lone` line can come between an event's lines. The event's clip may still hold its samples.

**Input**
- Names are 1 to 64 letters, digits, dots, dashes or underscores, and their case matters.
- Times lie within 10^15 ms of zero, and may be negative. `short`, `long` and `longest` go up to an
  hour, the other lengths of time up to a day, and ratios up to 1000.
- If a sample is sent twice, the first value stands.
- A line with no values counts as a station's first data line.
- One site's wrong clock can't by itself make other sites late. But once it's believed, that site
  counts as one of the two that can, and the 30 days are measured from its stream.

**The end of a session**
- Once its session is over, a client that's still sending has 4 minutes to read its last reports, or
  60 s from when it falls silent. A line that it sends after that resets the connection.
- A shutdown gives a client 4 s to read its reports. Then it's reset, maybe partway through a line.
