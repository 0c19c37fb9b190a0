# Notes

## Open questions
None.

## Rules that must always hold
1. A garbled or dropped group never puts another value under the wrong measurement. A second,
   unseen fault in the same telegram can. So can one outage that joins two telegrams with the same
   station, day, hour and number of groups, and so can two outages close together, since what
   arrives looks just like a dropped group. In each case the readings are marked as unchecked.
2. A garbled or dropped group never puts a value under the wrong station.
3. A missing reading is never reported as zero, or as any other number. Every implied zero is
   checked.
4. Omitted digits are restored only when exactly one level lies within the station's allowed change
   of its last level.
5. No value that arrives is lost in silence: it becomes a reading, or it's listed as doubtful.
6. Whatever the feed holds, the reader carries on, and reads the next whole telegram.
7. However long the feed runs, the reader keeps only one telegram and one small record per station.
8. A reading that's marked as checked never rests on a telegram whose sum couldn't be checked.
9. A late level never changes how any other level is restored, doubted or marked.
10. Cutting a feed between telegrams into runs that share a levels file changes no reading, mark or
    doubt, apart from line numbers.
11. However the reader is stopped, the levels file is whole, and never ahead of the output.
12. Marking a station with `rain_left_out_if_dry` only adds implied rain, with one exception: in
    Cambodia, a rain reading whose group ends its body becomes the doubt `meaning_unsure`. Every
    other reading, doubt and saved level is the same as without the mark.
13. No telegram gives two rain readings, and a station that isn't marked never gets an implied one.
14. A marked station's evaporation, in a telegram that arrives as it was sent, is never written as
    rain.

## Other rules
- A group that only begins like a sign, such as Laos's `91234`, is garbled but counts in the sum. If
  that's right, a marked station still gets its zero, unless a group could have been the rain.
- The mark is exactly `yes`, `no` or empty, in small letters and with no spaces around it.
- Around the name `rain_left_out_if_dry`, a tab, a no-break space or any other white space counts as
  a space, and so makes the stations file bad.
- The allowed change is per day: it's the daily one times the days since the last level, before or
  after it. Part of a day counts as a whole one, and so does no time at all.
- Without `--levels`, last levels don't outlive a run, and nor do the stations' times. After a
  restart, a station's short levels are then doubtful until it sends one in full.
- An unchecked level sets its station's time like any other, so it can decide whether a whole
  telegram is late. Rule 8 allows that, since only whole telegrams go into a checked value.
- A damaged telegram is still read, and its readings are marked as unchecked. Refusing them all
  would lose far more good readings than bad ones.
- The last level is the one that was written last, checked or not, leaving out those that were late.
- A full level is taken as it's sent, however far it is from the last.
- When no level fits a short one that isn't late, the last level is forgotten until a full one
  arrives that isn't late. Short levels in between don't move the station's time.
- Only a level that the dialect could send in full, from 0000 to 9998, counts as one that fits.
- A year is 2000 plus its three digits, less 543 in Thailand.
- A telegram that has lost its end sign is read at the next call sign, or when the feed ends or
  can't be read any further, or the reader is stopped by a signal.
- After a signal, the reader has five seconds to write what it holds. It then ends even if nobody
  has taken that output.
- A telegram that's sent twice is written twice. One that leaves no trace isn't noticed.
- Spaces, tabs and line breaks all separate words. Call signs are in capitals. One needs no
  space before it, but it does after it.
- A garbled word of four to six characters stands for one group. Any other is listed at once and
  holds no place, so doubts aren't always in the feed's order.
- A doubt shows a word's first 16 bytes, with `?` for anything but a letter, a digit, `/` or `=`. It
  names a station only if both ends of the telegram did. A dropped group has its call sign's line.
- Only a line feed counts as a new line in a doubt's line number.
- A feed that's a file is read as far as it went when it was opened. To follow one, pipe it in.
- A station can be listed only once, with an allowed change from 0 to 99,999.
- `--doubts` takes a file, and not a named pipe, the feed or the stations file.
- The levels file's four columns are found by name, and are written back in their usual order.
- A level in that file is digits, with a minus sign or not, and any point has digits on both sides.
  No cell may have spaces around it. A time may have any minutes and seconds, but no leap second.
- The row of a station that isn't listed is checked and rounded like any other.
- The levels file is written again as a run starts, so it's then in order and rounded. An edit
  that's made during a run isn't read, and is lost at the next save.
- `--levels` takes a file, and not a pipe, a device or the file that standard output or standard
  error goes to.
- If the levels file can't be written during a run, the reader writes all that it has read and
  stops. It exits with 3, even if the feed has failed or a signal has come.
- A level's five seconds begin once the whole piece of the feed that it came in, of up to 64 KB, has
  been written. If nobody takes the rest of that output, the level isn't saved until someone does.
