# Notes

## Open questions
SPEC.md gives no format, so the telegram and its dialects are invented here. These choices are the
owner's to overrule.

- **Is a station's allowed change per report or per day?** It's taken as per day. A fixed change
  would restore the wrong digits, with confidence, after a station had been silent for weeks.
- **Should the last levels outlive a run?** They don't. After a restart, a station's shortened
  levels are doubtful until it sends one in full.
- **Should a damaged telegram be read at all?** It is, since the spec asks the reader to find its
  place again. But its sum can't be checked, so a digit that has also turned into another digit
  would go unseen. Its readings are marked, so that a user can leave them out.

## Rules that must always hold
1. A garbled or dropped group never puts another value under the wrong measurement.
2. A garbled or dropped group never puts a value under the wrong station.
3. A missing reading is never reported as zero, or as any other number.
4. Omitted digits are restored only when exactly one level lies within the station's allowed change.
5. No value that arrives is lost in silence: it becomes a reading, or it's listed as doubtful.
6. Whatever the feed holds, the reader carries on, and reads the next whole telegram.
7. However long the feed runs, the reader keeps only one telegram and one small record per station.
