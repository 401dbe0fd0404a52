# Notes

## Open questions
None.

## Rules that always hold
1. An event needs triggers from the agreed number of separate sites within the allowed spread,
   however many sensors one site has.
2. Whenever that many sites do trigger within the spread, I get an event. Every trigger is reported
   once, as an onset or as a lone trigger.
3. A clip has the samples that I sent, exactly and at their own times, from the lead-in to the tail.
   No sample comes back twice. If a short gap ends one of its triggers, the tail follows the wait
   for that shaking. A silent station can't hold a clip up for good.
4. A gap of any length never makes a trigger, nor a second onset for the same shaking, whatever
   offset the signal resumes at. The end of the learning or settling is never taken for an onset.
   A kept background is believed until it expires: `long` plus `bridge` with no settled sample.
   Here and in rule 9, weak shaking that dips to `release` is over, and may get another onset.
   Strong shaking that begins in the learning gets no onset, within the limits in README.md.
5. A disturbance doesn't raise the background that it's measured against while its trigger lasts.
   Nor does a crack, from its onset to its end.
6. How I interleave the stations or split their lines doesn't change the results, as long as no
   station falls more than `wait` behind or jumps 30 days ahead. If samples aren't used, I'm told.
7. A line that's ignored for being too far ahead changes no other answer.
8. A band changes only which triggers its own station finds. Clips still hold my raw samples.
9. Starting the filter never makes a trigger, nor a second onset for the same shaking, whatever
   offset, swell or hum the signal resumes in.
10. Shaking that's briefer than `shortest`, from its onset to its end, is a crack and not a trigger.
    It gets no line, isn't in the totals, and has no part in an event. Clips still hold its samples.
11. `shortest` only takes triggers away. Those that are left have the onset and the end that they
    have with `shortest` at 0, where none is taken away.
12. Steady shaking that lasts for `longest` is the background from then on, and triggers no more.

## Other rules
- A background of less than one count is taken as one, so a flat signal doesn't trigger on a
  flicker.
- Shaking that a gap or the end of its stream cuts short is a trigger, with its own onset, if it had
  lasted `shortest` by then. Trigger or crack, the rest of it is waited out after a short gap.
- A `shortest` above `longest` is the last thing that `start` is refused for, after the bands.
- Strong shaking in the learning is measured against the background as it was when recent shaking
  was last down to `release`. It doesn't put off the end of the learning.
- Shaking that begins in a short gap is taken to begin when it reaches `trigger` afterward.
- While a station settles, shaking can raise its background but not lower it. Learning doesn't end
  until a fifth of `long` has been settled signal, so on a link that hardly lets a station settle,
  it takes more than `long`. Without these two, a run of short gaps would break rule 4.
- For the first `short` after a short gap, shaking only reaches `trigger` if it would when spread
  over a whole `short`. So a loud sample or two doesn't start a wait.
- With a band, that `short` begins after the run-in, and its first sample already counts as shaking.
- With a band, a wait doesn't end while the filter may still be ringing by more than both the recent
  shaking and the background. That's judged from its first cycle, and how fast it fades. Otherwise
  very strong swell could cancel steady shaking for a moment, and break rule 9.
- A gap in a station's first run-in is long, since it has had no settled sample. A gap in a later
  run-in is judged like any other, even if that run-in follows a long gap.
- A band for all stations also covers those that are declared after it.
- An onset exactly `spread` after another agrees with it.
- If a sample is sent twice, the first value stands.
- One site's wrong clock can't by itself make other sites late. But once it's believed, that site
  counts as one of the two that can, and the 30 days are measured from its stream.
- A line with no values counts as a station's first data line.
- Once its session is over, a client that's still sending has 4 minutes to read its last reports, or
  60 s from when it falls silent. A line that it sends after that resets the connection.
- A shutdown gives a client 4 s to read its reports. Then it's reset, maybe partway through a line.
- An `event` line names the sites that began the event. Others may join it, in `onset` lines.
- A `lone` line can come between an event's lines. The event's clip may still hold its samples.
- Names are 1 to 64 letters, digits, dots, dashes or underscores, and their case matters.
- Times lie within 10^15 ms of zero, and may be negative. `short`, `long` and `longest` go up to an
  hour, the other lengths of time up to a day, and ratios up to 1000.
