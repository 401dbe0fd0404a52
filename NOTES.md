# Notes

## Open questions
- **How long is a station deaf after a gap?** The brief only says that a gap never triggers. Any
  missing sample makes the station learn its background again, for a whole `long` window, since it
  may come back at another level. Its samples still go into clips meanwhile, but a station that
  drops samples more often than that never triggers.
- **Is filler a gap?** A gap is a time for which no sample was sent. Zeros that an archive put in a
  gap's place can't be told from real samples, so they count as real. Leave them out.
- **Is a station's "group" its site?** It's taken to be: stations in one group count once.

## Rules that always hold
1. An event needs triggers from the agreed number of separate sites within the allowed spread,
   however many sensors one site has.
2. Whenever that many sites do trigger within the spread, I get an event. Every trigger is reported
   once, as an onset or as a lone trigger.
3. A clip has the samples that I sent, exactly and at their own times, from the lead-in to the tail.
   No sample comes back twice.
4. A gap in the data never counts as a trigger when the signal resumes.
5. A disturbance doesn't raise the background that it's measured against while its trigger lasts.
6. How I interleave the stations or split their lines doesn't change the results, as long as no
   station falls more than `wait` behind. If samples aren't used, I'm told.
