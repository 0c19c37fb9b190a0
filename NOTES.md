# Notes

## Rules that must always hold
README.md defines the terms.

1. A garbled or dropped group never puts a value under the wrong station, or another value under the
   wrong measurement. The wrong measurement can still come from a second, unseen fault in the same
   telegram, from one outage that joins two telegrams with the same station, day, hour and number of
   groups, or from two outages close together. In each case the readings are marked as unchecked.
2. No number is made up. A missing reading is never reported as zero, or as any other number, and no
   telegram gives two rain readings. Only a station with `rain_left_out_if_dry` gets implied rain,
   and that's always checked. Such a station's evaporation, in a telegram that arrives as it was
   sent, is never written as rain, so in Cambodia a rain reading whose group ends its body becomes
   the doubt `meaning_unsure`. Apart from that and the implied rain, every reading, doubt and saved
   level is the same as without `rain_left_out_if_dry`.
3. Omitted digits are restored only when exactly one level lies within the station's allowed change
   of its last level.
4. No value that arrives is lost in silence: it becomes a reading, or it's listed as doubtful.
5. Whatever the feed holds, the reader carries on, and reads the next telegram that arrives as it
   was sent.
6. However long the feed runs, the reader keeps only one telegram and one small record per station.
7. A reading that's marked as checked never rests on a telegram whose sum couldn't be checked. Such
   a telegram's time may decide whether another is late, but it never goes into a checked value.
8. A late level never changes how any other level is restored, doubted or marked.
9. Cutting a feed between telegrams into runs that share a levels file changes no reading, mark or
   doubt, apart from line numbers.
10. However the reader is stopped, the levels file is complete, and never ahead of the output.

## Other rules
- A cell under `rain_left_out_if_dry` is exactly `yes`, `no` or empty, in small letters and with no
  spaces around it.
- Around the name `rain_left_out_if_dry`, a tab, a no-break space or any other white space counts as
  a space, and so makes the stations file bad.
- The allowed change is per day: it's the daily one times the days since the last level, before or
  after it. Part of a day counts as a whole one, and so does no time at all.
- While a station's last level is forgotten, its short levels don't move its time.
- Only a level that the dialect could send in full, from 0000 to 9998, counts as one that fits.
- A year is 2000 plus its three digits, less 543 in Thailand.
- A telegram that has lost its end sign is read at the next call sign, or when the feed ends or
  can't be read any further, or the reader is stopped by a signal.
- After a signal, the reader has five seconds to write what it holds. It then ends even if nobody
  has taken that output.
- A telegram that leaves no trace isn't noticed.
- Spaces, tabs and line breaks all separate words. Call signs are in capitals. One needs no
  space before it, but it does after it.
- A garbled word of four to six characters stands for one group. Any other is listed at once and
  holds no place, so doubts aren't always in the feed's order.
- A doubt shows a word's first 16 bytes, with `?` for anything but a letter, a digit, `/` or `=`. It
  names a station only if both ends of the telegram did. A dropped group has its call sign's line.
- Only a line feed counts as a new line in a doubt's line number.
- A feed that's a file is read as far as it went when it was opened. To follow one, pipe it in.
- A station can be listed only once, with an allowed change from 0 to 99,999.
- `--doubts` takes a file, and not a named pipe, the feed or the stations file.
- The levels file's four columns are found by name, and are written back in their usual order.
- A level in the levels file is digits, with a minus sign or not, and any point has digits on both
  sides. No cell may have spaces around it. A time may have any minutes and seconds, but no leap
  second.
- The row of a station that isn't listed is checked and rounded like any other.
- The levels file is written again as a run starts, so it's then in order and rounded. An edit
  that's made during a run isn't read, and is lost at the next save.
- `--levels` takes a file, and not a pipe, a device or the file that standard output or standard
  error goes to.
- If the levels file can't be written during a run, the reader writes all that it has read and
  stops. It exits with 3, even if the feed has failed or a signal has come.
- A level is saved within five seconds. They begin once all of the piece of the feed that it came
  in, of up to 64 KB, has been written. If nobody takes the rest of that output, the level isn't
  saved until someone does.
