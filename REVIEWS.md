# Reviews

## 2027-01-07, at 05cbc93
One bug was found. It's rare, and the readings that it spoils have `no` under `checked`.

### What was tried
All of this ran through the built program, and showed nothing else wrong.
- 120,000 random telegrams in the five dialects, compared with a model in Python. About a third were
  damaged, and many were late or repeated. Readings, marks and implied zeros agreed. The same feeds,
  cut into runs that share a levels file, gave the same readings and levels.
- In a full telegram of each dialect: every byte changed or added, and every run of bytes cut out or
  doubled, including cuts that end in a repeat of the telegram.
- Some 80 odd stations and levels files: from spreadsheets, cut short, or with odd marks, numbers
  and years.
- Signals and kills during a feed from 50,000 stations, stalled pipes, a socket, a terminal, output
  that can't grow, and hundreds of megabytes of noise.
- Files that are linked, shared by several runs, or cut or replaced while in use, and the program's
  output as its own feed.

### Bug: one outage can join two telegrams, and give a wrong measurement or a false zero
A station sends two telegrams for the same hour, with the same number of groups, such as its weather
and then its river. The stations file lists 51202, unmarked:

    LAO 01027 51202 07073 99999 10125 40300 51202 07073 68001=
    LAO 01027 51202 07073 10995 33120 40254 51202 07073 01946=

The line goes dead once, after `99999`, and comes back at `40254`. No digit changes and no word is
added. The feed is:

    LAO 01027 51202 07073 99999 40254 51202 07073 01946=

- **The right answer** has no air temperature of 25.4, since `40254` was sent as the water's. It
  could be a doubt. NOTES.md's rule 1 says that dropped groups never put a value under the wrong
  measurement, and makes an exception only for a second fault.
- **The program** writes `51202,2027-01-07T00:00:00Z,air_temperature,25.400,degC,observed,no`. It
  lists one `dropped` group, doesn't doubt `40254`, and exits with 1.

The same outage can turn rain into a zero. Here 51201 is marked with `rain_left_out_if_dry`, and
sends a report and then a correction. Both have 12.5 mm of rain:

    LAO 01027 51201 07074 10995 33120 99999 10125 51201 07074 71816=
    LAO 01027 51201 07074 10995 99999 10125 40300 51201 07074 78996=

The line is dead from after `33120` until `40300`, so the feed is:

    LAO 01027 51201 07074 10995 33120 40300 51201 07074 78996=

- **The right answer** has no rain row, by rule 3: a missing reading is never reported as zero.
- **The program** lists four doubts, and writes `51201,2027-01-07T00:00:00Z,rain,0.000,mm,implied,no`.

### For the owner to decide
README.md or NOTES.md names each of these gaps. Each was seen, and could hurt a user.

These give a wrong reading that has `yes` under `checked`:
1. **Cambodia's evaporation on a dry day.** A marked station sends `77777 00042` for 4.2 mm of
   evaporation. That's written as 42 mm of rain, with no doubt.
2. **Two groups that change places.** From a marked station in Laos, `99999 10125` (12.5 mm of rain)
   arrives as `10125 99999`. That's written as a level of 1.25 m and a dry day, with no doubt.
3. **A short level that's restored from an outdated one.** In each case a Thai station that's allowed
   40 cm a day has reached 10.00 m, and its short 10.02 m is written as 9.02 m.
   - It sends 9.00 m, corrects that to 10.00 m for the same hour, and the first is then repeated.
   - Its 9.00 m is dated the 9th by mistake. The true 10.00 m of the 7th is then late, and the short
     level is the 8th's.
   - After the 9th's 10.00 m comes a damaged telegram that's dated the 20th, and then the 8th's
     9.00 m. The short level is the 10th's. Without the damaged telegram, it's restored correctly.
   - Allowed 10 cm a day, it sends 9.00 m on the 1st and 10.00 m on the 9th. The first is then
     repeated, more than 168 hours late, and the short level is the 10th's.
4. **Two telegrams for one day.** A marked station that sends its rain and its level separately gets
   both 12.5 mm and an implied zero, even for the same hour. A count of dry days has to allow for it.

These give a wrong reading that has `no`:

5. **A second fault in a damaged telegram.** From Laos, `10995 99999 10125` arrives as
   `1099? 39999 40125`. The rain is written as water at 12.5 °C, and a marked station gets a zero.
   Such a fault can also change the date: with `01027` turned into `07027`, January's level is July's.

These lose something without a word:

6. **A misspelled column.** With `Rain_left_out_if_dry`, or a space after the name, no station is
   marked, and the exit code is 0.
7. **What's typed into the levels file.** A column of notes is erased by the next run. A row that's
   added during a run is erased by that run's next save.

## 2027-01-07, at f971aa1
No new bug was found. The code hasn't changed since the review above, so its bug is still there.

### What was tried
This looked where that review didn't. It ran through the built program, unless a line says otherwise.
- Every pair of cuts in seven telegrams, which cover the five dialects: 5 million in all. They gave
  47 wrong readings, all marked `no` (gap 5 below), and no wrong station, time or zero.
- Telegrams in mail and in telex frames, one inside another, other encodings, a body's group that
  equals its station, a leap day, and the first and last years.
- A serial line that hangs up, a named pipe whose writer comes late, streams that are closed or don't
  block, `nohup`, and a run that's suspended. In 240 stops on a busy line, no telegram was lost.
- A signal just after the output's pipe or terminal has closed, and some 1,000 runs in which one
  system call on a file was made to fail. The levels file was always whole, and never ahead.
- A doubts file that's rotated, cut short, shared by six runs, or also where the readings go. A
  levels file with its own owner and mode, a long name, or a link to it before it exists.
- Over five minutes of a silent feed or of stalled output, and 2.4 million telegrams sent one by one
  over 18 minutes. With `--levels`, memory creeps up by a few KB a minute. In a copy that saved every
  2 ms, that stopped below 1 MB, so it's no leak.

### For the owner to decide
Each of these was seen, could hurt a user, and isn't in the list above. Each follows from a rule or
a gap that README.md or NOTES.md gives.

These give a wrong reading that has `yes` under `checked`:
1. **Running a day's feed again can change its levels.** 61301 is allowed 40 cm a day, and the levels
   file has its 9.00 m of the 7th. The next day's feed has a short 9.02 m, and then a flood in full:

       THA 01570 61301 08072 55555 20002 61301 08072 15873=
       THA 01570 61301 08192 55555 11000 61301 08192 07111=

   The daily run writes 9.020 for the morning. The same command, run again, writes 10.020 for it and
   exits with 0, since that level is now late and is restored from the evening's. With `> today.csv`,
   the wrong value replaces the right one. A short telegram that's repeated or delayed until after a
   flood goes wrong in the same way. To run a day again safely, a user needs a copy of the levels
   file from before it, and README.md doesn't say so.
2. **A flood whose full level is garbled.** The same station sends 9.00 m, and that evening 10.00 m,
   which arrives as `11?00` and is listed. The next morning's short 10.02 m is written as 9.02 m.
3. **Cambodia's air temperature with no water's.** `00640 30350` gives water at 35 °C, with no doubt.
4. **Two changes that cancel out.** From Laos, `10995 33120` arrives as `11995 32120`. That's written
   as 19.95 m and 2,120 m³/s, with no doubt. If one of them is in `MMYYY`, the date is wrong.

This gives a wrong reading that has `no`:

5. **Two short outages close together.** From Laos, `99999 10125 20042 40300` loses `101` and ` 20`,
   and arrives as `99999 25042 40300`. That's written as 504.2 mm of evaporation, though 4.2 mm was
   sent and the `25` is the rain's. It's a second, unseen fault, which rule 1 allows. But only
   characters were lost, and the list of gaps under "What's proved" doesn't name that case.

These lose or hold back something without a word:

6. **A feed file that's still growing.** A telegram that's added during the run isn't read, and the
   exit code is 0. It's lost if the file is then put away as done.
7. **Output that's piped to a program that fails.** Once the pipe has the readings, their levels are
   saved, even if that program never reads them. Running the feed again then leads to gap 1.
8. **A lost end sign on a quiet line.** The telegram isn't written until the next one begins, which
   may be a day later. If a word such as a telex's `NNNN` follows it, it's listed and not read.
