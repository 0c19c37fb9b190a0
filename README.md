# River Gauge Telegram Reader

Gauging stations along the Mekong report their river's level, its discharge and the weather in
telegrams of five-digit groups. Each of five countries has its own invented dialect, and the line
can drop or garble a group. The command `gauges` reads a feed of such telegrams for as long as it
lasts, and writes their readings as CSV, in the same units for every country. When it can't be sure
what a group means, it doesn't guess, and lists that group as a doubt.

## A telegram
This one says that at 07:00 on 7 January 2027, station 51201 in Laos had a level of 9.95 m and a
discharge of 3,120 m³/s:

    LAO  01027 51201 07072  10995 33120  51201 07072 61688=
         MMYYY SSSSS DDHHN  the body     SSSSS DDHHN CCCCC

- The call sign, here `LAO`, chooses the dialect.
- In the heading, `MMYYY` is the month and the year's last three digits. `SSSSS` is the station,
  whose first digit is its country's. `DDHHN` is the local day and hour, and the number of groups in
  the body.
- Each group of the body has one digit that says what it is, and four for its value. `////` or
  `9999` is a reading that wasn't taken. A *sign*, such as `99999`, has no value, but changes the
  meaning of what follows it.
- The closing repeats `SSSSS` and `DDHHN`. `CCCCC` is the last five digits of the sum of all the
  other groups, in which `////` counts as 9999. The end sign is `=`.

A station may send a *short level*, which leaves out the leading digits. If 51201 sends `20012` the
next day, its level in centimeters ends in 012. The reader knows the station's last level, and how
far its river may move in a day, so it restores that to 10.12 m. It does so only when exactly one
level fits.

## Running it
The reader needs a CSV file that lists the stations, with the columns `station` and
`allowed_change_cm_per_day`. It ignores columns that it doesn't know. This is example/stations.csv:

    station,name,allowed_change_cm_per_day
    41001,Kyaing Lap,120
    51201,Luang Prabang,150
    61301,Nong Khai,40
    71401,Prek Kdam,60
    81501,Tan Chau,30

This is the feed in example/feed.txt. Its fifth and sixth telegrams each have a garbled group.

    LAO 01027 51201 07072 10995 33120 51201 07072 61688=
    MMR 01027 41001 07072 12772 40770 41001 07072 50715=
    THA 01570 61301 07073 1//// 55555 10412 61301 07073 24284=
    KHM 01027 71401 07072 66666 20812 71401 07072 45451=
    LAO 01027 51201 08073 20012 33?80 40254 51201 08073 13021=
    THA 01570 61301 08073 10125 5#555 20020 61301 08073 26018=
    VNM 01027 81501 08072 10064 40925 81501 08072 31162=

Build the reader, and run it from the top of this project:

    stet build -o tmp/gauges
    tmp/gauges --stations example/stations.csv example/feed.txt

It writes each telegram's readings to standard output, as soon as that telegram ends:

    station,time,measurement,value,unit,status,checked
    51201,2027-01-07T00:00:00Z,level,9.950,m,observed,yes
    51201,2027-01-07T00:00:00Z,discharge,3120.000,m3/s,observed,yes
    41001,2027-01-07T00:30:00Z,level,8.449,m,observed,yes
    41001,2027-01-07T00:30:00Z,water_temperature,25.000,degC,observed,yes
    61301,2027-01-07T00:00:00Z,rain,,mm,missing,yes
    61301,2027-01-07T00:00:00Z,level,4.120,m,observed,yes
    71401,2027-01-07T00:00:00Z,discharge,-8120.000,m3/s,observed,yes
    51201,2027-01-08T00:00:00Z,level,10.120,m,restored,no
    61301,2027-01-08T00:00:00Z,rain,12.500,mm,observed,no
    61301,2027-01-08T00:00:00Z,level,4.200,m,restored,no
    81501,2027-01-08T00:00:00Z,discharge,9250.000,m3/s,observed,yes

A value's status is `observed`, `restored` from a short level, `implied` for a dry day's rain, or
`missing`, and then it's empty. The cell under `checked` is the reading's *mark*. It's `yes` if the
telegram's sum was checked, and so was that of any level which the reading was restored from.

The doubts go to standard error, or are added to the file that `--doubts` names:

    line,group,station,reason
    5,33?80,51201,garbled
    5,40254,51201,meaning_unsure
    6,5?555,61301,garbled
    7,10064,81501,no_last_level

On line 5, the garbled group could have been a sign, so `40254` could be the water's temperature or
the air's. On line 7, a short level has no earlier one to be restored from.

This run exits with 1, because something was doubtful. The exit code is 0 if nothing was, 2 for a
wrong option or input that can't be read, and 3 if output was lost or the levels can't be saved.

With no feed named, the reader takes standard input. At Ctrl-C, SIGTERM or SIGHUP, it writes all
that it has read, as if the feed had ended there, and then ends by that signal.

## The daily run
By itself, each run starts with no last levels. With `--levels`, it starts from those in a file, and
keeps that file up to date. This is the daily run, which first keeps a dated copy of that file:

    day=2027-01-07
    mkdir -p data && touch data/levels.csv
    [ -e data/levels-before-$day.csv ] || cp data/levels.csv data/levels-before-$day.csv
    tmp/gauges --stations example/stations.csv --levels data/levels.csv \
      --doubts data/doubts.csv example/$day.txt > data/$day.csv

Run that as it is, and then once more with `day=2027-01-08`. On the 7th, station 61301 sends 9.00 m.
On the 8th it sends a short level, which is restored from the saved one, and then a flood in full.
So data/2027-01-08.csv has:

    station,time,measurement,value,unit,status,checked
    61301,2027-01-08T00:00:00Z,level,9.020,m,restored,yes
    61301,2027-01-08T12:00:00Z,level,10.000,m,observed,yes

**Don't run a day's feed again with the same levels file,** since
[that can change a level](#when-a-reading-can-still-be-wrong). To repeat a day safely, start from
the copy that the daily run made:

    day=2027-01-08
    cp data/levels-before-$day.csv data/levels-again.csv &&
      tmp/gauges --stations example/stations.csv --levels data/levels-again.csv \
        example/$day.txt > data/$day.csv

You can do that any number of times. It changes neither the copy nor levels.csv, and its doubts go
to standard error, so that doubts.csv doesn't get them twice. If the first run was cut short or the
feed has been corrected, the next day needs the new levels. So once the repeat has exited with 0 or
1, and only if no later day has been run and no run is using levels.csv, keep them:

    cp data/levels-again.csv data/levels.csv

## When a reading can still be wrong
### With `yes` under `checked`
- **The sum misses two groups that change places, or two changes that cancel out.** Either can give
  a wrong value, measurement or date. Either can also hide a rain group, and so give a false implied
  zero.
- **A Cambodian station sends a second `3` or `0` group without the first.** The air's temperature
  is then read as the water's. Evaporation is read as rain, unless the station has
  `rain_left_out_if_dry`.
- **The column `rain_left_out_if_dry` is misspelled.** Only a difference in capitals or in the
  spaces around it is noticed. With `rain_left_out_when_dry`, no station has it. So dry days get no
  zero, and Cambodian evaporation can be read as rain.
- **A station with `rain_left_out_if_dry` reports twice in a day.** It can then have two rain rows
  for that day, and one can be an implied zero though the other has rain.
- **The station sends a wrong number.** A full level is taken as it's sent, however far it is from
  the last.
- **A short level is restored from the wrong last level.** If the river has moved by more than its
  allowed change since that one, a level with the wrong leading digits can be the only one to fit.
  That can happen in these ways:
  - A day's feed is run again with the same levels file. The file then holds that day's last levels,
    so its short ones are restored from the wrong end of the day. In the daily run above, a second
    run of the 8th gives 10.020 for the morning, with exit code 0. A short level that's repeated or
    delayed until after a flood goes wrong in the same way.
  - The full level that would have shown a flood is garbled or lost.
  - A telegram that's more than 168 hours late sets the last level back. So does one that's repeated
    after its correction for the same hour.
  - A telegram that's dated a few days ahead by mistake makes the true ones count as late, until
    they catch up with it.
  - An unchecked level sets its station's time too. So if checked telegrams arrive out of order, an
    unchecked one can decide which of them a checked level is restored from.

### Only with `no` under `checked`
If you can't take the following risks, keep only the readings that have `yes`. None of these cases
gives an implied zero.
- **A telegram whose sum can't be checked has a second, unseen fault,** such as a word that was
  added or a digit that turned into another. That can give a wrong value, measurement or date, and a
  wrong level carries over to the short ones that are restored from it. If Cambodia's
  `00995 30250 30310` arrives as `0099? 20250 30310`, the air's temperature is written as the
  water's.
- **One outage joins two telegrams** that have the same station, day, hour and number of groups.
  What arrives looks just like a dropped group. If Laos sends `99999 10125 40300` and then
  `10995 33120 40254`, and `99999 40254` is left, the water's temperature is written as the air's.
- **Two outages come close together,** and leave a group that's made of others' digits. If Laos's
  `99999 10125 20042 40300` arrives as `99999 25042 40300`, the rain's last digits go into 504.2 mm
  of evaporation.

## The dialects
A body has two sections. Any group can be left out, but the rest keep this order, and the second
section needs its sign before it. A level is sent in full or short, and not both. A sign that changes
a discharge comes right before it. In Cambodia, a second `3` or `0` needs the first, if only as
`3////` or `0////`.

| Call sign, first digit | First section | Sign | Second section |
|-|-|-|-|
| MMR, 4 | `1` level in 0.01 ft, or `20` and its last three digits; `3` discharge in 100 ft³/s; `4` water in 0.1 °F | `66666` | `3` rain in 0.01 in; `4` air in 0.1 °F |
| LAO, 5 | `1` level in cm, or `20` and its last three digits; `3` discharge in m³/s, or in tens after `88888`; `4` water in 0.1 °C | `99999` | `1` rain and `2` evaporation in 0.1 mm; `4` air in 0.1 °C |
| THA, 6 | `1` rain and `2` evaporation in 0.1 mm; `3` air in 0.1 °C | `55555` | `1` level in cm, or `200` and its last two digits; `3` discharge in m³/s |
| KHM, 7 | `0` level in cm, or `10` and its last three digits; `2` discharge in 10 m³/s, upstream after `66666`; `3` water, and a second `3` air, in 0.1 °C | `77777` | `0` rain in mm, and a second `0` evaporation in 0.1 mm |
| VNM, 8 | `2` level in cm plus 500, or `100` and its last two digits; `4` discharge in 10 m³/s, upstream after `77777` | `88888` | `2` rain in 0.1 mm; `5` air in 0.1 °C |

Myanmar's clocks are at UTC+6:30, and the others' at UTC+7. Thailand's years are Buddhist, so 2027
is `570`.

## Damage and doubts
A telegram is *checkable* if none of its groups was dropped and all of them are numbers. It's then
refused if its sum is wrong. A telegram that isn't checkable is still read, since refusing them all
would lose far more good readings than bad ones, but its readings are marked `no`. So is a level
that's restored from such a level, and each one after it until the station sends a full level that
isn't late, in a checkable telegram.

A body is *damaged* if one of its groups was dropped or is garbled. The reader then follows every
way through the dialect's table that could have left what arrived, and keeps the values on which
they all agree. A *false sign*, which only begins like a sign, such as Laos's `91234`, is garbled
but is still a number. So it damages its body, and leaves its telegram checkable.

| Reason | What's doubtful |
|-|-|
| `garbled`, `dropped` | A word that isn't a group, or a group that the heading counts but never came |
| `meaning_unsure` | A group whose meaning depends on one that was lost, or Cambodian rain that could be a dry day's evaporation |
| `next_to_gap` | A group that may come just before a dropped one, so its last digits may be a later group's |
| `no_last_level`, `no_level_fits`, `several_levels_fit`, `too_many_digits` | A short level that can't be restored |
| `outside_telegram` | A word with no call sign before it |
| `bad_heading`, `bad_closing`, `too_many_groups`, `wrong_sum` | Each word of a telegram that can't be trusted |
| `unknown_station`, `not_in_table` | Each word of a telegram from an unlisted station, or with a body that its dialect doesn't allow |

## Late and repeated telegrams
A station's last level is the one that was written last, checked or not, leaving out those that were
late. If no level fits a short one that isn't late, the last level is forgotten until a full one
arrives that isn't late. A station's *time* is that of its last level, or if that was forgotten, of
the short level that didn't fit. It has no time until it has had a level.

A level, full or short, is *late* if it's dated before its station's time, by 168 hours or less.
It's written or doubted like any other, and a short one is restored from the last level with the
days counted backward. But it changes nothing that's remembered. A repeated telegram is still
written twice.

A second level for the same hour isn't late, and replaces the first. So does a full level that's
dated more than 168 hours before the station's time, which keeps one telegram with a wrong month or
year from holding a station's record for good. The computer's clock plays no part.

## Stations that leave out a dry day's rain
Some stations send no rain group when no rain has fallen. Give them `yes` in the stations file's
optional column `rain_left_out_if_dry`:

    station,allowed_change_cm_per_day,rain_left_out_if_dry
    51201,50,yes
    51202,50,no

Only a station with `yes` *has* `rain_left_out_if_dry`. An empty cell or no such column means `no`.
For any other cell, the reader names the column and the line. If a column's name differs from this
one only by capitals, or by spaces around it, the reader gives the right name and the line, even if
the right column is there too. In both cases it exits with 2, and writes nothing to standard output.

When such a station's telegram has no rain group, a zero follows its other readings:

    51201,2027-01-07T00:00:00Z,rain,0.000,mm,implied,yes

The zero has the telegram's own station and time, it's always checked, and it isn't a doubt. That
goes for every dialect, for an empty body, and for a late or repeated telegram. Rain that wasn't
taken is still `missing`. There's no zero for a telegram that's refused, or whose false sign could
have been the rain. Nor is there one for a telegram that isn't checkable, even if it seems to have
had no room for rain, like `10995 33?20` from Laos. An outage may have joined the start of one
telegram to the end of another, and lost the rain of both.

**In Cambodia, such a station's rain is doubted if it's the last group in its body.** Rain and
evaporation both begin with `0` there, so `77777 00042` could be 42 mm of rain, or a dry day's
4.2 mm of evaporation. The group is listed as `meaning_unsure`, whatever its value, even `0////`.
That telegram has no rain row, implied or not, and its other readings and their marks are as usual.
There are two ways to avoid the doubt:
- Send both `0` groups, if only as `00000` or `0////`. `77777 00000 00042` is a dry day's
  evaporation, and `77777 00042 0////` is rain with no evaporation taken.
- Give `no` to a station that never sends evaporation. Its first `0` group after `77777` is then
  always read as rain, and its dry days get no implied zero.

## The levels file
The levels file may be missing or empty at first. It has a row for each station that has a time, in
order of station, and the last two fields are empty if the level was forgotten:

    station,time,level_m,checked
    41001,2027-01-07T00:30:00Z,9.147,yes
    51201,2027-01-08T00:00:00Z,10.120,no
    61301,2027-01-08T00:00:00Z,,

These count just as if the run had remembered them, but the allowed changes always come from today's
stations file. The row of a station that's no longer listed is kept.

**To enter a level by hand,** wait until no run is using the file. Then change the station's row, or
add one anywhere if it has none. If 61301 telephones 9.5 m for 07:00 on the 9th, its row becomes:

    61301,2027-01-09T00:00:00Z,9.5,yes

The time is in UTC, in just that form. The level is in meters, with up to three decimals. It's
rounded to the nearest step of the station's dialect, and a tie goes to the higher level. Mark it
`no` if the levels that are restored from it should count as unchecked.

The reader exits with 2, before it reads any feed or changes the file, if:
- The file is bad, and then it names the file and the line. That's a missing column, a station
  that's there twice or is in no country, a wrong time, level or mark, a level that the dialect
  couldn't send in full, or a level or a mark without the other.
- The file has any column besides its own four, even an empty one, since a save would erase it.
  That's bad too, so keep notes somewhere else. The four may come in any order.
- The file can't be read, or is in use by another run.
- It's also the feed, the stations file, the doubts file or where the output is redirected.

The file is saved as a run starts, every second while levels change, and when the feed ends or fails
or a signal comes. Each save replaces all of it, so its folder has to be writable. It holds nothing
from a telegram until all of that telegram's readings and doubts are written. So after lost output,
a kill or a power failure it may be behind the output, but not ahead.

Output that's redirected to a file is synced before each save, if the reader's user may read that
file, so a slow disk can delay a save. Output to a pipe counts as written once the pipe has it.
Keeping that through a power failure is up to the program that reads it.

## What's proved
These hold from the words of a feed to the readings and doubts that are handed over to be written.
src/rules/decoder.stet states most of them exactly. Those about measurements and dry days take it
that a body was sent as its dialect's table says, and that its groups were only dropped or made
unreadable.

- **Station and time.** A reading has the station that both ends of its own telegram name, in the
  call sign's country, and its heading's time.
- **Measurement.** However damaged its body is, a reading that isn't implied has its own group's
  value, to the nearest thousandth, and the measurement that the group was sent as.
- **Missing readings.** A reading is missing just when its group ends in `9999` or `////`.
- **The sum.** A checkable telegram is refused if its sum is wrong, as it is if one group turns into
  another number. A reading is marked `yes` just when its telegram is checkable, and any level that
  it was restored from was marked `yes`.
- **Short levels.** A restored level is the only one that has its digits and lies within the allowed
  change of its station's last level. In an undamaged body, it's restored whenever just one fits.
  The last level changes only as "Late and repeated telegrams" says.
- **Dry days.** A telegram that's read implies a zero just when its station has
  `rain_left_out_if_dry`, it's checkable and it can't have been sent with a rain group. No telegram
  gives two rain readings. If such a station leaves its rain out and the rest arrives undamaged, no
  other group is written as rain.
- **Nothing is lost.** Either all of a telegram's words are listed, or each word of its body is a
  sign or has one reading or one doubt, and each dropped group is listed. So is any stray word.
- **The next telegram is read.** A call sign begins one, whatever came before. It's refused only if
  its heading, closing or sum is wrong, it has too many groups, its station isn't listed, or its
  dialect allows no body that could have arrived that way. In an undamaged body, only a short level
  or Cambodia's unsure rain can be doubted.
- **Saved levels.** Once the levels file is read, each listed station gets its own saved level and
  no other. A level is rounded as described above, and doesn't drift when it's saved and read again.
- **No crash.** No word makes the decoder panic or hang. No feed makes an index, a sum or a
  conversion in this program fail, apart from counting past 2^63.

## What's only tested
- **The tables and times.** The proofs use the program's own call signs, state tables, signs, units
  and factors, and its way of reading a heading's time. Tests say that those are right.
- **Reading and writing.** That covers splitting the feed into words, reading the stations file, and
  writing one row for each reading and doubt, even if the feed fails or a signal comes.
- **The levels file.** That covers its text, its refusals, its lock and when it's saved. Simulated
  kills, power failures and disk faults leave it complete and not ahead of the output, and cutting a
  feed into runs changes nothing.
- **Damage.** Every body of every dialect is sent with each word changed, and bytes are cut out of
  feeds in which no station reports twice for one hour. No false reading may come out. Telegrams of
  one hour are joined too, and may give no false zero. A group is left unplaced only if its kind
  really is unsure.
- **Side effects.** A late level changes no other level, and `rain_left_out_if_dry` changes nothing
  but rain.
- **Size.** The reader gets through 10 MB of telegrams, damage or noise with 1 MB of memory. A script
  sends it 300,000 telegrams from 50,000 stations, and another runs the examples on this page.

Speed was measured by hand. Twelve million telegrams (880 MB) take 5 to 8 seconds on one core, or 13
to 18 with `--doubts`, which syncs its file as it goes. Memory stays under 15 MB, even on hundreds of
megabytes of noise. With `--levels` and 50,000 stations it's about 16 MB, and a run takes about a
tenth longer, or up to a third if its 3 GB of output go to a file and have to be synced.
