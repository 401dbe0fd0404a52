# Quakes Cut From Noise

A seismic network records mostly wind, trains and cracking frost. This TCP server watches the ground
motion from several stations, and returns only the stretches where separate sites shook together.

You stream in samples. A station *triggers* when it shakes much harder than its usual background.
When enough separate sites trigger at about the same time, that's an *event*, and you get back a
*clip* of every station's samples, from a little before the shaking to a little after it. A trigger
that too few sites agree with is dismissed as *lone*, in one line.

Each connection is a session of its own, and nothing is saved. There's no sign-in or encryption, so
listen only on a network that you trust.

## Try it
Build the server and start it:

    stet build
    tmp/main --listen 127.0.0.1:9000

Then paste this into bash, in another terminal. It sets an event to need two sites, declares three
sensors that each take one sample a second, and sends 20 s from each, starting at time 0.

```bash
exec 3<>/dev/tcp/127.0.0.1/9000
cat >&3 <<END
set sites 2
set spread 2000
set long 5000
set lead 2000
set tail 1000
station YK1 yellowknife 1
station YK2 yellowknife 1
station HAY hay-river 1
start
data YK1 0 0 1 0 1 0 1 90 1 1 0 1 0 1 0 1 90 1 0 1 0
data YK2 0 7 8 7 8 7 8 60 7 8 7 8 7 8 7 8 7 8 7 8 7
data HAY 0 4 5 4 5 4 5 4 5 4 5 4 5 4 5 4 5 -70 4 5 4
end
END
cat <&3
```

Both of Yellowknife's sensors shake at 6 s, but they're one site, so they're dismissed. One shakes
again at 15 s, and Hay River agrees a second later. Times are in milliseconds.

```text
ready
lone YK1 yellowknife 6000 8000
lone YK2 yellowknife 6000 8000
event 1 13000 hay-river yellowknife
onset 1 YK1 yellowknife 15000 17000
onset 1 HAY hay-river 16000 18000
clip 1 YK1 13000 0 1 90 1 0 1
clip 1 YK2 13000 7 8 7 8 7 8
clip 1 HAY 13000 5 4 5 -70 4 5
done 1 19000
end 1 2
```

## What's proved, and what's only tested
These things are proved for any samples, sent in any order:
- An event needs triggers from the agreed number of separate sites, within the allowed spread of
  time. Whenever that many do trigger, their triggers are part of an event.
- Every trigger is reported once, either as part of an event or as lone.
- A clip holds exactly the samples that were accepted in its stretch of time, unchanged and in
  order. No sample is in two clips.
- No reported trigger has a missing sample in it, or just before it.
- A station's background doesn't change while it's triggered.

The proofs take as given how hard a station is shaking. So it's only tested that a quake makes a
trigger, that quiet noise doesn't, and that a gap in the data leads to none. Reading and writing the
lines is only tested too, and so is that you can interleave the stations freely, as long as none is
late. All the tests use made-up signals, and the defaults haven't been tuned on real recordings.

The rest of this page is the fine print: [the protocol](#the-protocol),
[how it decides](#how-it-decides), [choosing settings](#choosing-settings), [its limits](#limits)
and [more on the proofs and tests](#more-on-the-proofs-and-tests). Read the limits before you take a
quiet report to mean that there was no quake.

## The protocol
Both sides send lines of text. Times are whole milliseconds on a clock that your stations share,
such as Unix time. A stretch of time includes its start and leaves out its end.

| You send | Meaning |
|-|-|
| `set NAME VALUE` | Changes a setting, before `start`. |
| `station NAME SITE RATE` | Declares a sensor, before `start`. Its group is its SITE, and stations at one site count once. RATE is in samples a second, and has to divide 1000. |
| `band LOW HIGH` | Listens from LOW to HIGH cycles a second, before `start`. `band off`, the default, means no band. Either is for all stations, or may end with the names of some that are already declared. A station's own choice beats the one for all, and otherwise the later line wins. |
| `start` | Ends the setup. The reply is `ready`. |
| `data STATION TIME VALUE...` | Consecutive samples, as 32-bit counts. The first is at TIME, which has to be a multiple of the station's sample period. Any time that you skip is a gap. With no values, it just says that nothing more will come from before TIME. |
| `end` | Ends every stream. The server reports what's left, and closes. |
| A blank line | Keeps the session open, which otherwise ends after 60 s of silence. |

| You get | Meaning |
|-|-|
| `event N FROM SITE...` | Event N has begun, because these sites agreed. Its clip starts at FROM. |
| `onset N STATION SITE ONSET END` | A trigger that's part of the event. |
| `clip N STATION TIME VALUE...` | An unbroken run of a station's samples. Every station is clipped, whether it triggered or not. A long clip comes a minute at a time. |
| `done N TO` | The event is complete, and its clip ends at TO. |
| `lone STATION SITE ONSET END` | A trigger that was dismissed. |
| `ignored STATION TIME COUNT` | The first COUNT samples of your line weren't used, since they were repeats, too late or too far ahead. |
| `end EVENTS LONE` | The totals, in reply to `end`. |
| `error REASON` | The session stopped early, and is closed. What had arrived was reported first, as if the streams ended there. |

| Setting | Default | Meaning |
|-|-|-|
| `sites` | 3 | How many separate sites an event needs, at least 2. |
| `spread` | 10000 | How far apart their onsets may be. |
| `short` | 1000 | The window for recent shaking, at least one sample of each station. |
| `long` | 30000 | The window for the background, at least 5 times `short`. |
| `trigger` | 3 | Recent shaking over the background, to begin a trigger. It's less than `long` over `short`. |
| `release` | 1.5 | The same, to end it. It's at least 1, and less than `trigger`. |
| `shortest` | 0 | Shaking that's briefer than this, from its onset to its end, is a crack and not a trigger. It's at most `longest`. |
| `longest` | 180000 | A trigger ends after this long, and its shaking becomes the background. |
| `lead` | 10000 | How long a clip runs before the first onset. |
| `tail` | 5000 | How long it runs after the last trigger ends, or the wait for its shaking. |
| `wait` | 60000 | How far a station may fall behind two separate sites before it counts as having a gap. |
| `bridge` | 10000 | The most time that may be missing in a short gap, across which a station keeps its background. |

Send the stations' lines roughly in order of TIME, and read the reports while you send. To send one
whole station after another, set `wait` to the length of the recording.

## How it decides
**Triggers.** Shaking is a sample's distance from the signal's recent mean, so a sensor's offset
doesn't matter. With a band, it's the size of the filtered value. A trigger begins when the short
average of that reaches `trigger` times the long one, which is the background. That sample is the
onset, so a gentle arrival is timed a little late. The background is then frozen until the trigger
ends, when the shaking is down to `release`.

Shaking that lasts for `longest` becomes the background. That's set to the loudest that the short
average has been in it, where an earlier level fades to about a third for each half of `long`. Only
settled signal counts.

**Cracks.** Shaking that's briefer than `shortest`, from its onset to its end, is a crack. It gets
no line, isn't in the totals, and has no part in an event, though a clip that covers it holds its
samples. The station follows a crack just as it does a trigger, so the triggers that are left keep
their onsets and ends.

**Gaps.** A gap or the end of the stream ends an open trigger or crack at the first missing sample.
A gap is *short* if the missing time is at most `bridge`, and the station has had a settled sample
in the `long` plus `bridge` before its first new one. Otherwise it's *long*. So a kept background
expires on a link that never lets the station settle.

**Learning.** At the start and after a long gap, a station learns its background for `long` before
it can trigger. Those samples count as settled. Shaking that reaches `trigger` in that time isn't
reported, even if it goes on. The station waits for it to fall to `release`, for up to `longest`
after the learning ends. It's *strong* if it reaches three times `trigger` over the background from
before it. Then that background is put back and frozen, and the wait lasts until the shaking has
stayed down. Other shaking is learned as background, and so is any in the first five times `short`.

Shaking has *stayed down* once it has been at or below `release` for five times `short` in all,
since it last reached `trigger`. That leaves out gaps, run-ins and the first `short` after them.

**Settling.** After a short gap, a station keeps its background, or goes on learning it. Missing
time doesn't count toward `long`. It takes its level and its recent shaking afresh, and settles for
twice `short`, in which no trigger begins. It waits out any shaking that reaches `trigger`
meanwhile, or that was already under way, and gives it no new onset. A background that it had
learned before that shaking stays frozen. The wait ends once the station has settled, and the
shaking either is down to `release` or began `longest` ago, in which case it becomes the background.
Slow waves can read as quiet just after a gap, so for six times `short` after one, the shaking also
has to have stayed down.

**Events.** A trigger is part of an event if it falls in any stretch of `spread` that has onsets
from `sites` separate sites. Otherwise it's lone. It's judged once every station is past its spread,
the triggers and cracks in that spread have ended, and those triggers' shaking has been waited out.

**Clips.** A clip runs from `lead` before an event's first onset to `tail` after its last trigger
ends. Events whose clips would overlap are one event. If a short gap ends one of its triggers, the
trigger keeps that end, but `tail` counts from the end of the wait, however many short gaps follow.
If a long gap or the end of the stream comes first, it counts from the first sample that's missing
there. A lone trigger or a crack lengthens no clip, and nor does shaking that got no onset.

**Wrong clocks.** A line with values is ignored whole, and changes nothing, if its TIME is more than
30 days past the furthest point that any stream has reached. A station's first data line is exempt,
and so is a line with no values, which is how to skip a longer outage.

**Bands.** A band changes only which triggers its own station finds, and clips hold your raw
samples. The signal passes through a fourth-order Butterworth high-pass at LOW, and then such a
low-pass at HIGH. They're the usual bilinear ones, each with half power exactly at its corner, run
forward only. Onsets aren't corrected for their delay.

At the start and after every gap, the filter starts afresh, as if the signal had always been at its
first new value. Samples less than three cycles of LOW after that one are the *run-in*, and only
feed the filter. They aren't shaking or settled signal, don't count toward `long`, and neither begin
nor end a wait. The learning or settling begins after them. They aren't missing, so they don't count
against `bridge`, and they go into clips. No wait ends while the filter may still be ringing loudly.

## Choosing settings
**`trigger`.** The background rises until a trigger begins, so keep `trigger` well below `long` over
`short`, or even strong shaking may not reach it.

**`shortest`.** A trigger outlasts its shaking while the recent average falls, so a value that
matches the crack itself does nothing. With the default `short`, 4000 is a fair start. To do better,
run a frosty stretch with it at 0, and take END minus ONSET from the `lone` and `onset` lines.
Choose a value above most of the cracks', and below your weakest quake's. Each tenfold in a crack's
size adds about 2.5 times `short`, so a smaller `short` leaves more room between them. `start` is
refused for a `shortest` above `longest`, if nothing else is wrong.

**A band.** LOW and HIGH are from 0.01 to 400, and HIGH is at least twice LOW. At each station, a
HIGH above two fifths of its rate is lowered to that. `start` is refused if that leaves less than
twice LOW, so a station's rate has to be at least 5 times LOW. It's also refused if `short` is less
than half a cycle of LOW, so the default `short` needs a LOW of 0.5 or more.
- Put LOW well above the swell, and HIGH well below any hum. Each octave beyond a corner cuts a
  signal about 16 times. `band 2 8` is a fair start for local quakes. Distant ones are lower.
- On a link that drops packets, keep LOW high, so that the run-in is brief.
- Keep the band wide, or `short` long, since noise in a narrow band swells and fades by itself. Aim
  for HIGH minus LOW, times `short` in seconds, of 5 or more.
- Give a slow station its own band, or `band off NAME`. Onsets in different bands are delayed by
  different amounts, so leave room in `spread`.

Here a 2 s quake at 80 s is 25 times weaker than the swell:

```bash
exec 3<>/dev/tcp/127.0.0.1/9000
awk 'BEGIN {
  print "station A a 40\nstation B b 40\nstation C c 40\nband 2 8\nstart"
  tau = 8 * atan2(1, 1)
  for (n = 0; n < 4800; n++) {
    t = n / 40
    value = 10000 * sin(tau * 0.2 * t) + (t >= 80 && t < 82 ? 400 : 20) * sin(tau * 5 * t)
    for (i = 1; i <= 3; i++) printf "data %s %d %.0f\n", substr("ABC", i, 1), n * 25, value
  }
  print "end"
}' >&3
grep -v ^clip <&3
```

Without the `band` line, nothing is found. With it:

```text
ready
event 1 70250 a b c
onset 1 A a 80250 85400
onset 1 B b 80250 85400
onset 1 C c 80250 85400
done 1 90400
end 1 0
```

## Limits
### When a quake can be missed
A station is deaf at the start and after each gap, even of one sample. One that never gets through
its run-in and its settling hears nothing. These times are for the default settings:

| Band | Run-in | Deaf after a short gap | At the start or after a long gap |
|-|-|-|-|
| `off` | none | 2 s | 30 s |
| `2 8` | 1.5 s | 3.5 s | 31.5 s |
| `0.5 8` | 6 s | 8 s | 36 s |

- A station that's already triggered, as by a train, gets no onset for a quake. Nor does one that's
  waiting out earlier shaking, even if that shaking only has yet to stay down.
- A huge spike in the first five times `short` of the learning leaves a station deaf for minutes.
- A strong, lasting rise in the learning leaves a station deaf until `longest` after the learning.
  So does noise after a flat start. Quiet noise looked strong by chance, and hid a quake just after
  the learning, in about 1 start in 600 at rate 1, and 1 in 400 in irregular swell with no band.
- A loud burst just before `longest` raises the new background, and hides weaker quakes for a while.
  So can swell or hum that's thousands of times the background, by ringing on past the run-in.
- A quake that's cut off by a gap, or by the end of the stream, before it has lasted `shortest` is a
  crack at that station, and the rest of it gets no onset. So keep `shortest` low on a lossy link.
  With 2% of one-second packets lost, three sites found 32 of 40 quakes at `shortest` 0, and 25 at
  4000. With 5%, it was 25 and 9, while six sites found 38 and 34.
- `shortest` also loses a weak quake that's split into brief pieces.
- `longest` also ends a clip, though the shaking goes on.

### When a trigger can be false, late or repeated
- Filler counts as real samples, and can trigger. So leave a gap empty, and don't fill it with zeros
  or a repeated last value.
- At rate 1 or 2, plain noise triggers with the default `short`.
- Irregular swell needs a band. Without one it triggers by itself, and sometimes after a gap where
  the whole signal didn't.
- A kept background is believed until it expires. If the wind rises by nearly `trigger` times in a
  short gap or a run of them, the next gust can trigger. A larger `bridge` or `long` leaves more
  time for that.
- After a long gap, a stronger arrival of the same quake gets its own onset.
- Weak shaking that dips to `release` is over, and may get another onset when it rises again. It can
  dip just after a gap where the whole signal didn't. For noise at 3 to 5 times the background, that
  took up to 1 gap in 100 where the band was an octave or `short` was 3 or 4 samples, and about 1 in
  50,000 with `band 2 8` at rate 40.
- Strong shaking that pauses for long enough to stay down is over, and gets an onset if it returns.
- Shaking that's learned can get a late onset if it swells and fades. For random shaking around
  1 Hz, that took 1 try in 5 at 5 times the noise. At 100 times, it took 1 in 1,000 of those that
  began 3 to 7 s into the learning, and none that began later. So keep `long` well above five times
  `short`.
- After `longest`, shaking triggers again if it grows to `trigger` times its new background, as it
  may after a lull of more than `long`.
- A very loud crack can outlast `shortest`. Cracks that come so close that the shaking doesn't fall
  to `release` between them count as one, and may be a trigger too. One that comes that close before
  a quake gives the quake its onset.

### Order, clocks and size
- Each station's own lines have to be strictly in order. One that comes after a later one is
  `ignored`, and leaves a gap. Lines after `end` are dropped without a word.
- A station that falls silent in a trigger holds up all reports for as long as `wait` plus `bridge`.
  One site's triggers aren't judged while no other site is sending.
- A clock that's wrong from its first line, or by 30 days or less, is believed. That station's good
  samples are then ignored until they catch up, and two such sites make every station late.
- A session can have 256 stations, lines of 1 MiB, and 10 million samples waiting to be judged or
  clipped. Going over ends it with an error. Samples pile up while reports are held up, so a very
  large `bridge` can reach that limit. A station whose clock is far ahead from its first line fills
  it. With 256 stations, so can a long quake at 200 samples a second.
- Once reports back up, the server takes up to 64 MiB more, and you have 60 s to read before it
  resets the connection.
- The server has room for about one session for each GiB of the machine's memory, and tells the next
  client that it's full.

## More on the proofs and tests
`stet prove --thorough` checks the proofs, and `stet test --thorough --scripts` runs the tests.

The proofs begin where a data line has been parsed, and stop at a report that's ready to be written
as lines. They take as given each station's site, rate and length of run-in, what its two averages
come to, whether shaking is strong, how long it has stayed down, and whether the filter is still
ringing. They don't rule out a panic or an endless loop. Within those bounds, these are proved too:
- A data line is refused only for an unknown station or a bad time. One that's refused or too far
  ahead changes nothing. Otherwise its station accepts every sample that its stream isn't already
  past, and counts the others exactly. Its detector sees just those that were accepted.
- A station that falls more than `wait` behind two separate sites is moved on to just `wait` behind
  them. One that's moved more than `bridge` past its last sample has no trigger left that's open or
  being waited out.
- Triggers, cracks and waits begin and end as described above, and a run-in only feeds the filter.
  Each gap is short or long as described. A long one starts the time for learning over. A short one
  keeps the background, and doesn't count toward the learning.
- The background is frozen in a crack, and in a wait for shaking that's strong or that began after
  the learning.
- No sample is missing for twice `short` plus a run-in before a trigger, and no gap of more than
  `bridge` lies in the `long` plus a run-in before it.
- No crack is reported, and shaking that goes on for `longest` is never one. Given the same samples
  and gaps, a station finds the triggers that it would with `shortest` at 0, less the briefer ones.
- A trigger is judged as soon as the rule on events allows, and no sooner. Once the streams have
  ended, nothing is left unreported.
- A clip has the lead-in and the tail that are described above. Before `done`, it's the first of its
  samples, with none left out.
- No session runs with a `trigger` of `long` over `short` or more, or a `shortest` above `longest`.

These are only tested:
- Tests cover the averages, which shaking is strong, when it has stayed down, how much settled
  signal the learning needs, and the background after a long gap or `longest`. So only they show
  that sharp shaking gets one onset at its arrival, and that its clip holds all of it.
- The filter is compared with the textbook response and with a second form of it. Tests also cover
  its run-in and its ringing, which band each station gets, and that it changes no other's triggers.
- Tests show which agreements merge into one event, how events are numbered and counted, that an
  `event` line names all the sites that began it, and how soon a clip is sent.
- They show that a trigger is cut short only at a gap, that a line with no values moves a station
  on, and that `shortest` moves no trigger in a whole session with late and lost lines.
- They cover the setup, each setting's range and default, the `ignored` lines, sessions that are cut
  short, clients that read late, and giving memory back in quiet time.
- The largest sizes run on the built server, where each clipped sample is compared with the
  original.

The main test compares the server with a slow model of the rules, on 1,200 random sessions and 40
more through the protocol. They include late, lost and repeated lines, short and long gaps, wrong
clocks, bands and cracks.

One rule is checked on every call, and a failure ends the session: a station's samples reach its
detector and its recording in order of time.
