# Reviews

## 2027-01-07, at 05cbc93
One bug was found. It's rare, and the readings that it spoils have `no` under `checked`.

### What was tried
All of this ran through the built program, and showed nothing else wrong.
- 120,000 random telegrams in the five dialects, compared with a model in Python. About a third were
  damaged, and many were late or repeated. Readings, marks and implied zeros agreed. The same feeds,
  cut into runs that share a levels file, gave the same readings and levels.
- In a full telegram of each dialect: every byte changed or added, and every run of bytes cut out or
  doubled, including cuts that end in a repeat of the telegram.
- Some 80 odd stations and levels files: from spreadsheets, cut short, or with odd marks, numbers
  and years.
- Signals and kills during a feed from 50,000 stations, stalled pipes, a socket, a terminal, output
  that can't grow, and hundreds of megabytes of noise.
- Files that are linked, shared by several runs, or cut or replaced while in use, and the program's
  output as its own feed.

### Bug: one outage can join two telegrams, and give a wrong measurement or a false zero
A station sends two telegrams for the same hour, with the same number of groups, such as its weather
and then its river. The stations file lists 51202, unmarked:

    LAO 01027 51202 07073 99999 10125 40300 51202 07073 68001=
    LAO 01027 51202 07073 10995 33120 40254 51202 07073 01946=

The line goes dead once, after `99999`, and comes back at `40254`. No digit changes and no word is
added. The feed is:

    LAO 01027 51202 07073 99999 40254 51202 07073 01946=

- **The right answer** has no air temperature of 25.4, since `40254` was sent as the water's. It
  could be a doubt. NOTES.md's rule 1 says that dropped groups never put a value under the wrong
  measurement, and makes an exception only for a second fault.
- **The program** writes `51202,2027-01-07T00:00:00Z,air_temperature,25.400,degC,observed,no`. It
  lists one `dropped` group, doesn't doubt `40254`, and exits with 1.

The same outage can turn rain into a zero. Here 51201 is marked with `rain_left_out_if_dry`, and
sends a report and then a correction. Both have 12.5 mm of rain:

    LAO 01027 51201 07074 10995 33120 99999 10125 51201 07074 71816=
    LAO 01027 51201 07074 10995 99999 10125 40300 51201 07074 78996=

The line is dead from after `33120` until `40300`, so the feed is:

    LAO 01027 51201 07074 10995 33120 40300 51201 07074 78996=

- **The right answer** has no rain row, by rule 3: a missing reading is never reported as zero.
- **The program** lists four doubts, and writes `51201,2027-01-07T00:00:00Z,rain,0.000,mm,implied,no`.

### For the owner to decide
README.md or NOTES.md names each of these gaps. Each was seen, and could hurt a user.

These give a wrong reading that has `yes` under `checked`:
1. **Cambodia's evaporation on a dry day.** A marked station sends `77777 00042` for 4.2 mm of
   evaporation. That's written as 42 mm of rain, with no doubt.
2. **Two groups that change places.** From a marked station in Laos, `99999 10125` (12.5 mm of rain)
   arrives as `10125 99999`. That's written as a level of 1.25 m and a dry day, with no doubt.
3. **A short level that's restored from an outdated one.** In each case a Thai station that's allowed
   40 cm a day has reached 10.00 m, and its short 10.02 m is written as 9.02 m.
   - It sends 9.00 m, corrects that to 10.00 m for the same hour, and the first is then repeated.
   - Its 9.00 m is dated the 9th by mistake. The true 10.00 m of the 7th is then late, and the short
     level is the 8th's.
   - After the 9th's 10.00 m comes a damaged telegram that's dated the 20th, and then the 8th's
     9.00 m. The short level is the 10th's. Without the damaged telegram, it's restored correctly.
   - Allowed 10 cm a day, it sends 9.00 m on the 1st and 10.00 m on the 9th. The first is then
     repeated, more than 168 hours late, and the short level is the 10th's.
4. **Two telegrams for one day.** A marked station that sends its rain and its level separately gets
   both 12.5 mm and an implied zero, even for the same hour. A count of dry days has to allow for it.

These give a wrong reading that has `no`:

5. **A second fault in a damaged telegram.** From Laos, `10995 99999 10125` arrives as
   `1099? 39999 40125`. The rain is written as water at 12.5 °C, and a marked station gets a zero.
   Such a fault can also change the date: with `01027` turned into `07027`, January's level is July's.

These lose something without a word:

6. **A misspelled column.** With `Rain_left_out_if_dry`, or a space after the name, no station is
   marked, and the exit code is 0.
7. **What's typed into the levels file.** A column of notes is erased by the next run. A row that's
   added during a run is erased by that run's next save.
