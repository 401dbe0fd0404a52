# Quakes Cut From Noise

A TCP server that watches ground motion from several stations, and returns only the stretches where
separate sites shook together.

You stream in samples. You get back a clip of each event, with its lead-in and onset times, and one
line for each lone trigger that was dismissed. Each connection is a session of its own, and nothing
is saved. There's no sign-in or encryption, so listen only on a network that you trust.

## Running it

    stet build
    tmp/main --listen 127.0.0.1:9000

Then, in bash:

```bash
exec 3<>/dev/tcp/127.0.0.1/9000
cat >&3 <<END
set sites 2
set spread 2000
set long 5000
set lead 2000
set tail 1000
station YK1 yellowknife 1
station YK2 yellowknife 1
station HAY hay-river 1
start
data YK1 0 0 1 0 1 0 1 90 1 1 0 1 0 1 0 1 90 1 0 1 0
data YK2 0 7 8 7 8 7 8 60 7 8 7 8 7 8 7 8 7 8 7 8 7
data HAY 0 4 5 4 5 4 5 4 5 4 5 4 5 4 5 4 5 -70 4 5 4
end
END
cat <&3
```

Both of Yellowknife's sensors shake at 6 s, but they're one site. At 15 s, Hay River agrees:

```text
ready
lone YK1 yellowknife 6000 8000
lone YK2 yellowknife 6000 8000
event 1 13000 hay-river yellowknife
onset 1 YK1 yellowknife 15000 17000
onset 1 HAY hay-river 16000 18000
clip 1 YK1 13000 0 1 90 1 0 1
clip 1 YK2 13000 7 8 7 8 7 8
clip 1 HAY 13000 5 4 5 -70 4 5
done 1 19000
end 1 2
```

## The protocol
It's lines of text. Times are whole milliseconds on a clock that your stations share, such as Unix
time. A stretch of time includes its start and leaves out its end.

| You send | Meaning |
|-|-|
| `set NAME VALUE` | Changes a setting, before `start`. |
| `station NAME SITE RATE` | Declares a sensor, before `start`. Its group is its SITE, and stations at one site count once. RATE is in samples a second, and has to divide 1000. |
| `band LOW HIGH` | Listens from LOW to HIGH cycles a second, before `start`. `band off`, the default, means no band. Either is for all stations, or may end with the names of some that are already declared. A station's own choice beats the one for all, and otherwise the later line wins. |
| `start` | Ends the setup. The reply is `ready`. |
| `data STATION TIME VALUE...` | Consecutive samples, as 32-bit counts. The first is at TIME, which has to be a multiple of the station's sample period. Any time that you skip is a gap. With no values, it just says that nothing more will come from before TIME. |
| `end` | Ends every stream. The server reports what's left, and closes. |
| A blank line | Keeps the session open, which otherwise ends after 60 s of silence. |

| You get | Meaning |
|-|-|
| `event N FROM SITE...` | Event N has begun, because these sites agreed. Its clip starts at FROM. |
| `onset N STATION SITE ONSET END` | A trigger that's part of the event. |
| `clip N STATION TIME VALUE...` | An unbroken run of a station's samples. Every station is clipped, whether it triggered or not. A long clip comes a minute at a time. |
| `done N TO` | The event is complete, and its clip ends at TO. |
| `lone STATION SITE ONSET END` | A trigger that was dismissed. |
| `ignored STATION TIME COUNT` | The first COUNT samples of your line weren't used, since they were repeats, too late or too far ahead. |
| `end EVENTS LONE` | The totals, in reply to `end`. |
| `error REASON` | The session stopped early, and is closed. What had arrived was reported first, as if the streams ended there. |

| Setting | Default | Meaning |
|-|-|-|
| `sites` | 3 | How many separate sites an event needs, at least 2. |
| `spread` | 10000 | How far apart their onsets may be. |
| `short` | 1000 | The window for recent shaking, at least one sample of each station. |
| `long` | 30000 | The window for the background, at least 5 times `short`. |
| `trigger` | 3 | Recent shaking over the background, to begin a trigger. It's less than `long` over `short`. |
| `release` | 1.5 | The same, to end it. It's at least 1, and less than `trigger`. |
| `shortest` | 0 | Shaking that's briefer than this, from its onset to its end, is a crack and not a trigger. It's at most `longest`. |
| `longest` | 180000 | A trigger ends after this long, and its shaking becomes the background. |
| `lead` | 10000 | How long a clip runs before the first onset. |
| `tail` | 5000 | How long it runs after the last trigger ends, or the wait for its shaking. |
| `wait` | 60000 | How far a station may fall behind two separate sites before it counts as having a gap. |
| `bridge` | 10000 | The most time that may be missing in a short gap, across which a station keeps its background. |

A session can have 256 stations, lines of 1 MiB, and 10 million samples waiting to be judged or
clipped. Read while you send: once reports back up, the server takes up to 64 MiB more, and you have
60 s to read before it resets the connection. It holds about one session for each GiB of the
machine's memory, and tells the next client that it's full.

## How it decides
**Triggers.** Shaking is a sample's distance from the signal's recent mean, so a sensor's offset
doesn't matter. With a band, it's the size of the filtered value. A trigger begins when the short
average of that reaches `trigger` times the long one. That sample is the onset, so a gentle arrival
is timed a little late. The long average stays frozen until the trigger ends. It rises until the
trigger begins, so keep `trigger` well below `long` over `short`, or even strong shaking may not
reach it.

Shaking that lasts for `longest` becomes the background. That's set to the loudest that the short
average has been in it, where an earlier level fades to about a third for each half of `long`. Only
settled signal counts.

**Cracks.** Shaking is a trigger only if it lasts at least `shortest`, from its onset to its end.
Anything briefer is a crack. It gets no line, isn't in the totals, doesn't count toward `sites`, and
doesn't begin, lengthen or join events. Its samples are still in any clip that covers them. The
station follows a crack just as it does a trigger, so `shortest` only takes triggers away, and those
that are left keep their onsets and ends.

**Gaps.** A gap ends an open trigger or crack at the first missing sample. It's short if the missing
time is at most `bridge`, and the station has had a settled sample in the `long` plus `bridge`
before its first new one. Otherwise it's long. Zeros that fill a gap count as real samples and can
trigger, so leave them out.

At the start and after a long gap, a station learns its background for `long` before it can trigger.
Those samples count as settled. Shaking that reaches `trigger` in that time isn't reported, even if
it goes on. The station waits for it to fall to `release`, for up to `longest` after the learning
ends. It's *strong* if it reaches three times `trigger` over the background from before it. Then
that background is put back and frozen, and the wait lasts until the shaking has stayed down.
Other shaking is learned as background, and so is any in the first five times `short`.

After a short gap, it keeps its background, or goes on learning it. Missing time doesn't count
toward `long`. It takes its level and its recent shaking afresh, and settles for twice `short`, in
which no trigger begins. It waits out any shaking that reaches `trigger` meanwhile, or that was
already under way, and doesn't report it. A background that it had learned before that shaking stays
frozen. The wait ends once the station has settled, and the shaking either is down to `release` or
began `longest` ago, in which case it becomes the background. Slow waves can read as quiet just
after a gap, so for six times `short` after one, the shaking also has to have stayed down.

So a kept background expires on a link that never lets the station settle. Until then, it's
believed: if the wind rises by nearly `trigger` times in a short gap or a run of them, the next gust
can trigger. A larger `bridge` or `long` leaves more time for that.

Shaking has *stayed down* once it has been at or below `release` for five times `short` in all,
since it last reached `trigger`. That leaves out gaps, run-ins and the first `short` after them.

Weak shaking that dips to `release` is over, and may get another onset when it rises again. Recent
shaking is taken afresh after a gap, so it can dip there where the whole signal didn't, with or
without a band. For noise at 3 to 5 times the background, that took up to 1 gap in 100 where the
band was an octave or `short` was 3 or 4 samples, and about 1 in 50,000 with `band 2 8` at rate 40.

**Old shaking or new.** The samples can't always tell them apart, so those rules have limits.
- A quake that comes during a wait gets no onset, even while the old shaking has yet to stay down.
- A lasting rise in the learning that's strong leaves a station deaf until `longest` after it. So
  does noise after a flat start. Quiet noise looked strong by chance, and hid a quake just after the
  learning, in about 1 start in 600 at rate 1, and 1 in 400 in irregular swell with no band.
- Shaking that's learned can still get a late onset if it swells and fades. For random shaking
  around 1 Hz, that took 1 try in 5 at 5 times the noise. At 100 times, it took 1 in 1,000 of those
  that began 3 to 7 s into the learning, and none that began later. So keep `long` well above five
  times `short`.
- Strong shaking that pauses for long enough to stay down is over, and gets an onset if it returns.
- After `longest`, shaking triggers again if it grows to `trigger` times its new background, as it
  may after a lull of more than `long`. A loud burst just before `longest` raises that background,
  and hides weaker quakes until it has fallen again.

**Events.** A trigger is part of an event if it falls in any stretch of `spread` that has onsets
from `sites` separate sites. Otherwise it's lone. Events whose clips would overlap are one event.

If a short gap ends one of an event's triggers, the trigger keeps that end, but the clip runs to
`tail` after the station has finished waiting its shaking out, however many short gaps follow. If a
long gap or the end of the stream comes first, `tail` counts from the first sample that's missing
there. A lone trigger or a crack lengthens no clip, and nor does shaking that got no onset.

**Order.** Send lines roughly in order of their TIME. A trigger is judged once every station is past
its spread, the triggers and cracks in it have ended, and those triggers' shaking has been waited
out. So a station that falls silent in a trigger holds the reports up for as long as `wait` plus
`bridge`. To send one whole station after another, set `wait` to the length of the recording. One
site's triggers aren't judged while no other site is sending. Samples count toward the limit while
reports are held up.

**Wrong clocks.** A line with values is ignored whole, and changes nothing, if its TIME is more than
30 days past the furthest point that any stream has reached. A station's first data line is exempt,
and so is a line with no values, which is how to skip a longer outage. So a clock that's wrong from
its first line, or by 30 days or less, is still believed. That station's good samples are then
ignored until they catch up, and two such sites make every station late.

## Choosing `shortest`
It's for all stations, with or without a band. A trigger outlasts its shaking while the recent
average falls, so a value that matches the crack itself does nothing. With the default `short`, the
cracks in one made-up hour needed 4000, and that's a fair start.

- Run a frosty stretch with `shortest` at 0, and take END minus ONSET from its `lone` and `onset`
  lines. Choose a value above most of the cracks', and below your weakest quake's.
- Louder cracks need more. Each tenfold adds about 2.5 times `short`, so a very loud crack can
  outlast a weak quake. A smaller `short` leaves more room between them.
- Cracks that come so close that the shaking doesn't fall to `release` between them count as one,
  and may be a trigger. One that comes that close before a quake still gives the quake its onset.
- Keep it low on a link that drops packets. A quake that's cut off by a gap, or by the end of the
  stream, before it has lasted `shortest` is a crack at that station, and the rest of it gets no
  onset. With 2% of one-second packets lost, three sites found 32 of 40 quakes at `shortest` 0, and
  25 at 4000. With 5%, it was 25 and 9, while six sites found 38 and 34.
- A weak quake that's split into brief pieces is lost too.

## Listening in a band
A band only changes which triggers its own station finds. Clips still hold your raw samples.

The signal passes through a fourth-order Butterworth high-pass at LOW, and then a fourth-order
Butterworth low-pass at HIGH. They're the usual bilinear ones, each with half power exactly at its
corner, run forward only. Onsets aren't corrected for their delay.

**Limits.** LOW and HIGH are from 0.01 to 400, and HIGH is at least twice LOW. At each station, a
HIGH above two fifths of its rate is lowered to that. `start` is refused if that leaves less than
twice LOW, so a station's rate has to be at least 5 times LOW. It's also refused if `short` is less
than half a cycle of LOW, so the default `short` needs a LOW of 0.5 or more.

**The run-in.** At the start and after every gap, the filter starts afresh, as if the signal had
always been at its first new value. Samples less than three cycles of LOW after that one only feed
the filter. They aren't shaking or settled signal, don't count toward `long`, and neither begin nor
end a wait. The learning or settling begins after them. They aren't missing, so they don't count
against `bridge`, and they go into clips.

So each gap, even of one sample, leaves a station deaf for longer. With the default settings:

| Band | Run-in | Deaf after a short gap | At the start or after a long gap |
|-|-|-|-|
| `off` | none | 2 s | 30 s |
| `2 8` | 1.5 s | 3.5 s | 31.5 s |
| `0.5 8` | 6 s | 8 s | 36 s |

Swell or hum that's thousands of times the background can ring on past the run-in. That's waited out
like any shaking, or else raises the background for a while, so it can hide a weak quake. It could
also cancel real shaking for a moment, so no wait ends until it has faded, as NOTES.md says.

**Choosing one.**
- Put LOW well above the swell, and HIGH well below any hum. Each octave beyond a corner cuts a
  signal about 16 times. `band 2 8` is a fair start for local quakes. Distant ones are lower.
- On a link that drops packets, keep LOW high. A station that never gets through its run-in and its
  settling hears nothing, and its background expires.
- Keep the band wide, or `short` long. Noise in a narrow band swells and fades by itself, so weak
  shaking may be split into several triggers, with or without a gap. Aim for HIGH minus LOW, times
  `short` in seconds, of 5 or more.
- Give a slow station its own band, or `band off NAME`. Onsets in different bands are delayed by
  different amounts, so leave room in `spread`.

Here a 2 s quake at 80 s is 25 times weaker than the swell:

```bash
exec 3<>/dev/tcp/127.0.0.1/9000
awk 'BEGIN {
  print "station A a 40\nstation B b 40\nstation C c 40\nband 2 8\nstart"
  tau = 8 * atan2(1, 1)
  for (n = 0; n < 4800; n++) {
    t = n / 40
    value = 10000 * sin(tau * 0.2 * t) + (t >= 80 && t < 82 ? 400 : 20) * sin(tau * 5 * t)
    for (i = 1; i <= 3; i++) printf "data %s %d %.0f\n", substr("ABC", i, 1), n * 25, value
  }
  print "end"
}' >&3
grep -v ^clip <&3
```

Without the `band` line, nothing is found. With it:

```text
ready
event 1 70250 a b c
onset 1 A a 80250 85400
onset 1 B b 80250 85400
onset 1 C c 80250 85400
done 1 90400
end 1 0
```

## What's proved, and what's tested
The proofs begin where a data line has been parsed, and stop at a report that's ready to be written
as lines. They take as given each station's site, rate and length of run-in, what its two averages
come to, whether shaking is strong, how long it has stayed down, and whether the filter is still
ringing. So it isn't proved that a quake makes a trigger, or that a gap never leads to one. Nor do
the proofs rule out a panic or an endless loop.

This is proved for any samples in any order, with or without bands:

- **Samples.** A line is refused only for an unknown station or a bad time. A line that's refused,
  or ignored for being too far ahead, changes nothing. Otherwise the station that it names accepts
  its samples unchanged and at their own times. It leaves out only those that its stream is already
  past, and counts them exactly.
- **Late stations.** A station that falls more than `wait` behind two separate sites is moved on to
  just `wait` behind them. Other stations' lines never move it any further.
- **Triggers.** A station's detector sees just the samples that were accepted. It begins and ends a
  trigger just as `trigger`, `release`, `long` and `longest` say, or ends it at a gap. It begins and
  ends a wait for shaking just as described above. The background doesn't change during a trigger or
  a crack, or during a wait for shaking that began after the learning or has been found strong. No
  session runs with a `trigger` of `long` over `short` or more, or a `shortest` above `longest`.
- **Cracks.** Shaking that has ended is a trigger if it lasted at least `shortest`, and a crack
  otherwise. Shaking that goes on for `longest` is never a crack. No crack is reported or counts
  toward an event. Given the same samples and gaps, a station finds the triggers that it would with
  `shortest` at 0, less the briefer ones, with the same onsets and ends.
- **Gaps.** No reported trigger has a missing sample in it, or in the twice `short` plus a run-in
  before it. No gap of more than `bridge` lies in the `long` plus a run-in before it. A gap is short
  or long just as described above, expiry included. A long one starts the time for learning over. A
  short one keeps the background, and doesn't count toward the learning. If a short gap ends a
  trigger or a crack, the station starts to wait that shaking out.
- **Run-ins.** Their samples only feed the filter. They change neither average, aren't settled,
  don't count toward the learning, and neither begin nor end a trigger or a wait.
- **Reports.** The triggers that are reported are the detector's, each once and under its own
  station. A trigger is judged as soon as every station is past its spread, the triggers and cracks
  in that spread have ended, and those triggers' waits are over, and no sooner. A station that has
  been moved more than `bridge` past its last sample holds no trigger back. Once the streams have
  ended, no trigger or event is left unreported.
- **Events.** An event begins only for at least `sites` separate sites within the spread. A trigger
  is an event's onset if it falls in any stretch of `spread` with onsets from that many, and is lone
  otherwise.
- **Clips.** An event's clip runs from `lead` before its first onset to `tail` after its last
  trigger ends. For a trigger that a short gap ended, that counts from the end of the wait, or from
  a long gap or the end of the stream if that comes first. By `done`, each station's clips hold
  exactly its accepted samples from that stretch, in order, and no more can be accepted there.
  Before `done`, they're the first of those, with none left out. No sample is in two clips.

Only tested:
- The averages themselves. That includes that sharp shaking is timed at its arrival and only once,
  that a new offset or a run of short gaps makes no trigger, that a long gap drops the old
  background, and the count of settled signal that learning needs.
- Which shaking is strong, when it has stayed down, and the background after `longest`. That
  includes that strong, uneven shaking gets no late onset from the learning and no second one from
  short gaps or `longest`, and that quiet noise puts off neither the learning nor the settling.
- The filter, against the textbook response and a second form of it. That includes the length of its
  run-in, how long it rings, and that starting it makes no trigger and gives steady shaking no
  second onset. Weak shaking may get one, as said above.
- Which band each station gets, the limits on it, and that it changes no other station's triggers.
- That `shortest` moves no trigger over a whole session with late and lost lines, and that a `start`
  is refused for it only when it's above `longest` and nothing else is wrong.
- That a wait lasts as long as the quake does, so that the clip holds all of it.
- That a station cuts a trigger short only at a gap, and that a line with no values moves it on.
- Which agreements are merged into one event, how events are numbered and counted, that an `event`
  line names all the sites that began it, and how soon a clip is sent.
- That interleaving doesn't change the reports.
- Reading and writing the lines, which includes sending each report and each `ignored`.
- That a station gets the site and the rate that you declared.
- Each setting's name and range, and its default, which a test reads from the table above.
- Sessions that are cut short, clients that read late, and that memory is given back in quiet time.
- The largest sizes and the limits that end a session, on the built server, where every clipped
  sample is compared with the original.

The main test is a slow model of the rules, which is compared with 1,200 random sessions, and 40
more through the protocol. They include stations exactly `wait` behind and a millisecond more, late
and lost lines, short and long gaps, wrong clocks, bands, cracks, and repeats with other values.

Checked on every call at run time, where a failure ends the session: that a station's samples reach
its detector and its recording in order of time.

All the tests use made-up signals. The default thresholds haven't been tuned on real recordings.
