# Reviews

## 2027-01-07, at 0e4c109
One bug found. All runs were on the built server, with default settings unless they say otherwise.

### Bug: one missing sample gives strong, slow shaking a second onset, and can make a false event
**Input.** Three sites, with no band. Each has 80 s of steady 20 s waves, of 1000 counts on a
background of 10. They begin at 60, 80 and 100 s, so no two sites agree. Each station loses just
the sample at 124 s.

```bash
exec 3<>/dev/tcp/127.0.0.1/9000
awk -v lost=124000 'BEGIN {
  print "station A a 40\nstation B b 40\nstation C c 40\nstart"
  for (n = 0; n < 8000; n++) for (i = 0; i < 3; i++) {
    t = n / 40 - 60 - 20 * i
    wave = t >= 0 && t < 80 ? 1000 * sin(8 * atan2(1, 1) * t / 20) : 0
    value = wave + (n % 2 ? 10 : -10)
    if (n * 25 != lost) printf "data %s %d %.0f\n", substr("ABC", i + 1, 1), n * 25, value
  }
  print "end"
}' >&3
grep -v ^clip <&3
```

**The right answer** is the three `lone` lines below, and `end 0 3`. With `lost=-1`, the server
gives one lone trigger for each station, and no event. SPEC.md says that a gap never counts as a
trigger when the signal resumes, and rule 4 in NOTES.md rules out a second onset for the same
shaking. Its exception is for weak shaking, which README.md puts at 3 to 5 times the background. In
the whole signal, this shaking averages 19 times the background, and never dips below 6.

**What it did.**

```text
ready
lone A a 60475 124000
lone B b 80475 124000
lone C c 100475 124000
event 1 116650 a b c
onset 1 A a 126650 144725
onset 1 B b 126650 164725
onset 1 C c 126650 184725
done 1 189725
end 1 3
```

The false event needs the waves to be in step, but a second onset needs only one station. Of the 800
samples in one cycle, losing any one of 23 gave it. At 600 counts it was 83, and at 400 it was 159.
Random noise as the background gave about the same. I also saw it with waves of 10 to 60 s, and at
rates 2 and 20. I didn't see it with `band 0.5 8`, or with waves of 5 s or less.

### For the owner to decide
I don't count these as bugs. Most are gaps that README.md or NOTES.md names, and each could hurt.

1. **With `shortest`, a lost sample can hide a whole quake.** This is the open question in NOTES.md.
   Three sites shook at 200 times the background from 80 to 140 s, and each lost the sample at 82 s.
   With `shortest` 4000, the only report was `end 0 0`. With 5% of one-second packets lost, three
   stations found 72 of 100 quakes at `shortest` 0, and 47 at 4000. With 1%, it was 93 and 86.
2. **A gap also cuts the clip short.** With `shortest` 0, that same run gave `done 1 87000`, so the
   last 53 s of the quake came back in no clip. Should a clip run on while shaking is waited out?
3. **A quake that begins while a station settles gets no line.** Losing the sample at 79 s instead
   gave `end 0 0`. That looks just like a quiet record. Should a line say what was waited out?
4. **A long gap can split one quake into two events.** Shaking was 10 times the background from 60
   s, and 100 times from 110 to 130 s. Whole, that's one event. With 62 to 73 s missing, there's a
   second event at 110150. That is a real arrival, but rule 4 says "a gap of any length".
5. **Filler needn't be zeros.** Three stations repeated their last value for 40 s, and then went on
   with the same quiet noise. That gave an event with triggers of 180 s. README.md warns of zeros
   only.
6. **One bad station can end the session.** One of four at 100 Hz, a year ahead from its first line,
   ended a 31-hour replay with `error more than 10000000 samples are waiting`. So did one silent
   station among 256 at 500 Hz. And one line that's an hour ahead gets that station's good lines
   `ignored` until they catch up.
7. **At rate 1, the defaults make events out of plain noise.** An hour of it at three sites gave 9
   events and 253 `lone` lines. `short` is one sample there, and README.md doesn't warn of that.
8. **A sensor that goes flat is slow.** A day of 12 stations at 100 Hz with `band 2 8` took 6 s. It
   took 13 s if one sent only zeros after its first minute, and 93 s if all did. With no band, those
   were 5, 7 and 31 s. The answers were right, and a live stream wouldn't notice.

### What else I tried, and found nothing wrong in
- The ticket's first five cases, apart from their refusal, and cracks of three sizes.
- 400 random sessions, each split and ordered three ways, with shared sites, mixed rates, bands,
  `shortest`, gaps, negative times, and a `spread`, `lead` or `tail` of 0. The three always matched.
  So did my own working of the events and every clipped sample, from each station's own triggers.
- 3,000 streams with up to 30 gaps and new offsets, in swell, hum and loud noise, with and without
  bands. None had more triggers than its whole signal.
- CRLF, tabs, bad UTF-8, `nan`, a station named `off`, the extremes of times and values, lines of
  1 MiB and just over, and every data line sent twice.
- Input cut off inside a number, silence, a shutdown during an event, 12 sessions at once, a full
  server, and a client that took 92 s to read 15 MB.
- 256 stations with 9.7 million samples held, and over a million lines of reports due at once.
  Other clients were answered within a second meanwhile.

## 2027-01-07, a second review, at 61bc8f9
Two more bugs found. I looked where the review above didn't: at the learning, at `longest`, and at
disturbances that overlap. All runs were on the built server, with default settings unless they say
otherwise.

### Bug: strong shaking that begins in the learning gets a late onset, and can make a false event
**Input.** Three sites, with `band 2 8`. Each has 80 s of 5 Hz shaking that swells and fades,
between 30 and 170 times the background. It begins at 105 s at C, and at 125 s at A and B, so only
two sites agree. C has a long gap from 65 to 80 s, so it's learning until 111.5 s.

```bash
exec 3<>/dev/tcp/127.0.0.1/9000
awk -v gap=15 'BEGIN {
  print "station A a 40\nstation B b 40\nstation C c 40\nband 2 8\nstart"
  tau = 8 * atan2(1, 1)
  for (n = 0; n < 10000; n++) for (i = 1; i <= 3; i++) {
    t = n / 40 - (i == 3 ? 105 : 125)
    size = 20 + (t >= 0 && t < 80 ? 2000 + 1400 * sin(tau * t / 8) : 0)
    if (i == 3 && n >= (80 - gap) * 40 && n < 80 * 40) continue
    printf "data %s %d %.0f\n", substr("ABC", i, 1), n * 25, size * sin(tau * 5 * n / 40)
  }
  print "end"
}' >&3
grep -v ^clip <&3
```

**The right answer** is `lone A a 125100 209850`, `lone B b 125100 209850` and `end 0 2`. README.md
says that shaking that begins in the learning "isn't reported, even if it goes on", and rule 4 in
NOTES.md says that a gap of any length never makes a trigger. Its exception is only for weak
shaking. With `gap=0`, the server gives those two lines, `lone C c 105100 189850`, and no event.

**What it did.** It gave C an onset 18 s after its shaking began, which agreed with the others:

```text
ready
event 1 113375 a b c
onset 1 C c 123375 126525
onset 1 A a 125100 209850
onset 1 B b 125100 209850
done 1 214850
end 1 0
```

The start of a stream does the same, as `gap=80` shows. It needs no regular signal. I began
random shaking, at 100 times the noise, in the last 20 s of the learning, 300 times for each row:

| Shaking | Band | Got an onset |
|-|-|-|
| around 1 Hz | `off` | 33% |
| around 2 Hz | `off`, or `0.5 8` | 12% |
| around 4 Hz | `2 8` | 8% |
| white | `1 2` | 18% |
| white | `off`, or `2 8` | none |

With no band, steady waves of 10 to 30 s got one in 10% to 68% of 100 tries.

### Bug: steady shaking can go on triggering after `longest`
This one is minor, since all that I saw from it was extra triggers at one station.

**Input.** No band and no gap. Station A has steady 34 s waves from 60 s on, and B is quiet.

```bash
exec 3<>/dev/tcp/127.0.0.1/9000
awk -v from=60 'BEGIN {
  print "set sites 2\nstation A a 40\nstation B b 40\nstart"
  for (n = 0; n < 24000; n++) {
    t = n / 40 - from
    wave = t >= 0 ? 5000 * sin(8 * atan2(1, 1) * t / 34) : 0
    printf "data A %d %.0f\ndata B %d 0\n", n * 25, wave + (n % 2 ? 10 : -10), n * 25
  }
  print "end"
}' >&3
grep -v ^clip <&3
```

**The right answer** is `lone A a 60250 240250` and `end 0 1`. README.md says that after `longest`,
a trigger's "shaking becomes the background", and these waves never change. When they are the
background, as with `from=0`, they make no trigger.

**What it did.**

```text
ready
lone A a 60250 240250
lone A a 242875 256250
lone A a 260350 273050
lone A a 277975 289775
lone A a 295975 306400
end 0 5
```

It happened in 17 of 120 tries with waves of about 20 to 60 s, and in none with waves of about 15 s
or less. Random shaking around 1 Hz did it in 6 of 300, and never if it was there from the start.

### For the owner to decide
I don't count these as bugs, but each could hurt.

1. **A station that's already triggered can't hear a quake.** A train at 6 times the background
   passed C from 90 to 150 s, and a quake at 200 times reached all three sites at 120 s. That gave
   three `lone` lines and no clip. Without the train, it's an event. README.md doesn't warn of this.
2. **One spike in the learning leaves a station deaf for minutes.** After one sample of 8 million
   counts at 5 s, on noise of 10, C missed a quake at 20 times the background as late as 180 s, and
   no line said why. A digitizer may well do that as it restarts. At 35 s, the spike hid nothing.
3. **The longest quakes can end a large session.** With 256 stations at 200 Hz and none late, 200 s
   of shaking gave `error more than 10000000 samples are waiting`, and a clip that was cut short. At
   250 Hz, 150 s did. At 100 Hz it was fine. README.md gives the limit, but not what it allows.
4. **`longest` also ends the clip.** Of 300 s of strong shaking at three sites, the last 115 s came
   back in no clip. Only the triggers' length of `longest` shows that the shaking went on.
5. **In irregular swell, a gap can lead to a trigger that the whole signal lacks.** With no band,
   that took 3% to 5% of long gaps, and 1% to 2% of gaps of 5 or 10 s. Rule 4 says never. But such
   swell also triggers by itself, in about 7% of two-minute stretches, so it needs a band anyway.
6. **A station's own lines have to be strictly in order.** README.md says "roughly". With A's lines
   for 59 and 60 s swapped, the first was `ignored`, and the gap that left lost a quake at 60 s.
7. **Lines after `end` are dropped without a word.** Two days' data, each closed by `end` and sent
   one after the other, got the first day's totals and no error. Rule 6 says that I'm told.

### What else I tried, and found nothing wrong in
- Odd spellings of numbers and odd spaces, a byte order mark, a comment after a command, `end` with
  no newline, and the server's own output as its input. Each was read rightly or got an error.
- 256 stations at 100 Hz in one-sample lines, with names of up to 63 characters. That ran at ten
  times real time.
- Over 100 MB sent and the sending side closed before any report was read. Both events came back,
  and other clients were answered within 5 ms meanwhile.
- A line that took over a minute to arrive, Ctrl-C during an event, a restart on the same port just
  after a kill, and a port that's in use.
