# River Gauge Telegram Reader

`gauges` decodes Mekong river reports that are written as five-digit groups, in five invented
dialects. It reads a feed for as long as it lasts, writes uniform readings as each telegram ends,
and lists the groups that it doubts. When it can't be sure what a group means, it doesn't guess.

    stet build -o tmp/gauges
    tmp/gauges --stations example/stations.csv example/feed.txt

With no feed named, it reads standard input. Readings go to standard output. A value is `observed`,
`restored` from a short level, `implied` for a dry day's rain, or `missing` and empty. These are
some of the example's:

    station,time,measurement,value,unit,status,checked
    51201,2027-01-07T00:00:00Z,level,9.950,m,observed,yes
    61301,2027-01-07T00:00:00Z,rain,,mm,missing,yes
    51201,2027-01-08T00:00:00Z,level,10.120,m,restored,no

Doubts go to standard error, or are added to the file that `--doubts` names:

    line,group,station,reason
    5,33?80,51201,garbled
    5,40254,51201,meaning_unsure

The stations file is a CSV with the columns `station` and `allowed_change_cm_per_day`, and
optionally `rain_left_out_if_dry`. The exit code is 0 if nothing was doubtful, 1 if something was, 2
for a wrong option or input that can't be read, and 3 if output was lost or the levels can't be
saved. At Ctrl-C, SIGTERM or SIGHUP, it writes all that it has read, as if the feed had ended there,
and then ends by that signal.

## Stations that leave out a dry day's rain
Some stations send no rain group when no rain has fallen. Mark them with `yes` in the stations file:

    station,allowed_change_cm_per_day,rain_left_out_if_dry
    51201,50,yes
    51202,50,no

`no`, an empty cell or no such column leaves a station unmarked. For anything else, the reader names
the column and the line, and exits with 2 before it writes any readings.

If a column's name differs from `rain_left_out_if_dry` only by capitals, or by spaces around it, the
file is bad, even if the right column is there too. The reader gives the right name and the line,
writes nothing to standard output, and exits with 2. Other columns are ignored, so **any other
misspelling goes unnoticed:** with `rain_left_out_when_dry`, no station is marked.

When a marked station's telegram has no rain group, a zero follows its other readings:

    51201,2027-01-07T00:00:00Z,rain,0.000,mm,implied,yes

It has the telegram's own station and time, it's always checked, and it isn't a doubt. That goes for
every dialect, for an empty body, and for a late or repeated telegram. So a station that reports
twice in a day can have two rain rows for it. A telegram that's refused gets none, and rain that
wasn't taken is still `missing`.

**A telegram whose sum can't be checked never gets a zero,** since it may have rained. That holds
even if it seems to have had no room for rain, like `10995 33?20` from Laos, because an outage can
join the start of one telegram to the end of another, and lose the rain of both.

**A marked Cambodian station's rain is doubted if it's the last group in its body.** Rain and
evaporation both begin with `0` there, so `77777 00042` could be 42 mm of rain, or a dry day's
4.2 mm of evaporation. The group is listed as `meaning_unsure`, whatever its value, even `0////`.
That telegram has no rain row, implied or not, and its other readings and their marks are as usual.
To avoid the doubt:
- Send both `0` groups, if only as `00000` or `0////`. `77777 00000 00042` is a dry day's
  evaporation, and `77777 00042 0////` is rain with no evaporation taken.
- Or unmark a station that never sends evaporation. Its first `0` group after `77777` is then always
  read as rain, and its dry days get no implied zero.

## Keeping the levels from one run to the next
By itself, each run starts with no last levels. With `--levels`, it starts from those in a file, and
keeps that file up to date. So the daily run is this, with the day's own date:

    day=2027-01-08
    touch levels.csv
    [ -e levels-before-$day.csv ] || cp levels.csv levels-before-$day.csv
    tmp/gauges --stations stations.csv --levels levels.csv --doubts doubts.csv today.txt > today.csv

**Don't run a day's feed again with the same levels file, since that can change a level.** The file
then holds that day's last levels, so its earlier ones are late, and short ones are restored from
the wrong end of the day. If a station goes from 9.00 m to a short 9.02 m, and then to a flood of
10.00 m, the first run gives 9.020 for the morning. A second can give 10.020, checked, with exit
code 0.

**To repeat a day safely,** start from the copy that the daily run made, with that day's feed:

    day=2027-01-08
    cp levels-before-$day.csv levels-again.csv &&
      tmp/gauges --stations stations.csv --levels levels-again.csv today.txt > today.csv

You can do that any number of times. It changes neither the copy nor levels.csv, and its doubts go
to standard error, so that doubts.csv doesn't get them twice. If the first run was cut short or the
feed has been corrected, the next day needs the new levels. So once the repeat has exited with 0 or
1, and only if no later day has been run and no run is using levels.csv:

    cp levels-again.csv levels.csv

The levels file may be missing or empty at first. It has a row for each station that has a time, in
order of station, and the last two fields are empty if the level was forgotten:

    station,time,level_m,checked
    41001,2027-01-07T00:30:00Z,9.147,yes
    51201,2027-01-08T00:00:00Z,10.120,no
    61301,2027-01-08T00:00:00Z,,

These count just as if the run had remembered them, but the allowed changes always come from today's
stations file. The row of a station that's no longer listed is kept.

**To enter a level by hand,** wait until no run is using the file. Then change the station's row, or
add one anywhere if it has none. If 61301 telephones 9.5 m for 07:00 on the 9th, its row becomes:

    61301,2027-01-09T00:00:00Z,9.5,yes

The time is in UTC, in just that form. The level is in meters, with up to three decimals. It's
rounded to the nearest step of the station's dialect, and a tie goes to the higher level. Mark it
`no` if the levels that are restored from it should count as unchecked.

The reader exits with 2, before it reads any feed or changes the file, if:
- The file is bad, and then it names the file and the line. That's a missing column, a station
  that's there twice or is in no country, a wrong time, level or mark, a level that the dialect
  couldn't send in full, or a level or a mark without the other.
- The file has any column besides its own four, even an empty one, since a save would erase it.
  That's bad too, so keep notes somewhere else. The four may come in any order.
- The file can't be read, or is in use by another run.
- It's also the feed, the stations file, the doubts file or where the output is redirected.

The file is saved as a run starts, every second while levels change, and when the feed ends or fails
or a signal comes. Each save replaces it whole, so its folder has to be writable. It holds nothing
from a telegram until all of that telegram's readings and doubts are written. So after lost output,
a kill or a power failure it may be behind the output, but not ahead.

Output that's redirected to a file is synced before each save, if the reader's user may read that
file, so a slow disk can delay a save. Output to a pipe counts as written once the pipe has it.
Keeping that through a power failure is up to the program that reads it.

## A telegram

    LAO  01027 51201 07072  10995 33120  51201 07072 61688=
         MMYYY SSSSS DDHHN  the body     SSSSS DDHHN CCCCC

- The call sign chooses the dialect. `MMYYY` is the month and the year's last three digits.
- `SSSSS` is the station, whose first digit is its country's.
- `DDHHN` is the local day and hour, and the number of groups in the body.
- The closing repeats those two. `CCCCC` is the last five digits of the sum of all the other groups.
- A body's group is a digit that says what it is, and four for the value. `////` or `9999` is a
  reading that wasn't taken, and counts as 9999 in the sum.

A body has two sections. Any group can be left out, but the rest keep this order, and the second
section needs its sign before it. A level is sent in full or short, and not both. A sign that changes
a discharge comes right before it. In Cambodia, a second `3` or `0` needs the first, if only as
`3////` or `0////`, or it's read as the first.

| Call sign, first digit | First section | Sign | Second section |
|-|-|-|-|
| MMR, 4 | `1` level in 0.01 ft, or `20` and its last three digits; `3` discharge in 100 ft³/s; `4` water in 0.1 °F | `66666` | `3` rain in 0.01 in; `4` air in 0.1 °F |
| LAO, 5 | `1` level in cm, or `20` and its last three digits; `3` discharge in m³/s, or in tens after `88888`; `4` water in 0.1 °C | `99999` | `1` rain and `2` evaporation in 0.1 mm; `4` air in 0.1 °C |
| THA, 6 | `1` rain and `2` evaporation in 0.1 mm; `3` air in 0.1 °C | `55555` | `1` level in cm, or `200` and its last two digits; `3` discharge in m³/s |
| KHM, 7 | `0` level in cm, or `10` and its last three digits; `2` discharge in 10 m³/s, upstream after `66666`; `3` water, and a second `3` air, in 0.1 °C | `77777` | `0` rain in mm, and a second `0` evaporation in 0.1 mm |
| VNM, 8 | `2` level in cm plus 500, or `100` and its last two digits; `4` discharge in 10 m³/s, upstream after `77777` | `88888` | `2` rain in 0.1 mm; `5` air in 0.1 °C |

Myanmar's clocks are at UTC+6:30, and the others' at UTC+7. Thailand's years are Buddhist, so 2027
is `570`.

## Late and repeated telegrams
A short level is restored from its station's last level. A station's time is the time of that level,
or if it was forgotten because no level fitted, of the short level that didn't fit. A station has no
time until it has had a level.

A level, full or short, is late if it's dated before its station's time, by 168 hours or less. It's
written or doubted like any other, and a short one is restored from the last level with the days
counted backward. But it changes nothing that's remembered, so it has no bearing on how any other
level is restored, doubted or marked. A repeated telegram is still written twice.

A second level for the same hour isn't late, and replaces the first. So does a full level that's
dated more than 168 hours before the station's time, which keeps one telegram with a wrong month or
year from holding a station's record for good. The computer's clock plays no part.

The rule has limits:
- A telegram that's more than 168 hours late still sets the level back.
- One that's dated a few days ahead by mistake makes the true ones count as late until they catch up
  with it.
- An unchecked level sets its station's time too. So if whole telegrams arrive out of order, a
  damaged one can decide which of them a checked level is restored from.

## Damage
If part of a body is lost, the reader follows every way through the dialect's table that could have
left what arrived, and keeps the values on which they all agree.

| Reason | What's doubtful |
|-|-|
| `garbled`, `dropped` | A word that isn't a group, or a group that the heading counts but never came |
| `meaning_unsure` | A group whose meaning depends on one that was lost, or a marked Cambodian station's rain that could be its evaporation |
| `next_to_gap` | A group that may come just before a dropped one, so its last digits may be a later group's |
| `no_last_level`, `no_level_fits`, `several_levels_fit`, `too_many_digits` | A short level that can't be restored |
| `outside_telegram` | A word with no call sign before it |
| `bad_heading`, `bad_closing`, `too_many_groups`, `wrong_sum` | A whole telegram, which can't be trusted |
| `unknown_station`, `not_in_table` | A whole telegram, from an unlisted station or with a body that its dialect doesn't allow |

If a group is unreadable or dropped, the telegram is still read, but its sum can't be checked. Its
readings have `no` under `checked`. So does a level that's restored from such a level, and each one
after it until the station sends a full level that isn't late, in a whole telegram.

**A second, unseen fault in such a telegram can give a wrong value, or put a value under the wrong
measurement.** If Cambodia's `00995 30250 30310` arrives as `0099? 20250 30310`, the air's
temperature is written as the water's.

**Outages can also put a value under the wrong measurement, marked `no`,** since what arrives looks
just like a dropped group. There are two ways:
- One outage joins two telegrams that have the same station, day, hour and number of groups. If Laos
  sends `99999 10125 40300` and then `10995 33120 40254`, and `99999 40254` is left, the water's
  temperature is written as the air's.
- Two outages come close together. If Laos's `99999 10125 20042 40300` arrives as
  `99999 25042 40300`, the rain's last digits go into 504.2 mm of evaporation.

If you can't take these risks, keep only the readings that have `yes` under `checked`.

Even in a whole telegram, the sum doesn't show two changes that cancel out, or two groups that
change places. Either can also hide a rain group, and so give a marked station a false zero.

## What's proved
These hold from the words of a feed to the readings and doubts that are handed over to be written.
src/rules/decoder.stet states most of them. A telegram is *whole* if none of its groups was dropped
and all of them are numbers.

- **Station.** A reading has the station that both ends of its own telegram name, in the call sign's
  country, and its heading's time.
- **Measurement.** However many of a body's groups were dropped or unreadable, a reading that isn't
  implied has its own group's value, and the measurement that the table gives that group in the body
  as it was sent. None comes from a group that was sent just before a dropped one.
- **Missing readings.** A reading is missing just when its group ends in `9999` or `////`.
- **Dry days.** A telegram that's read gives implied rain, after its other readings, just when its
  station is marked, it's whole and it can't have been sent with a rain group. So every implied zero
  is checked, and none stands for a rain group that was dropped, unreadable or doubted. No telegram
  gives two rain readings.
- **Evaporation.** If a marked station leaves the rain group out of a body, and the rest arrives
  undamaged, none of its groups is written as rain. That holds in every dialect.
- **Short levels.** A restored level is the only one that has its digits and lies within the allowed
  change of its own station's last level. In an undamaged body, it's restored whenever exactly one
  level fits.
- **The last level.** A late level leaves its station's record just as it was. Any other level
  that's written becomes the last, checked or not. It's forgotten when no level fits a short one
  that isn't late. Nothing else changes it. A station's time never goes back by 168 hours or less.
- **Nothing is lost.** Each word begins a telegram, joins it, ends it or is listed. Then either all
  of that telegram's words are listed, or each word of its body is a sign, or has one reading or one
  doubt. Each dropped group of a telegram that's read is listed too.
- **The next telegram is read.** A call sign begins one, whatever came before. It's refused only if
  its heading, closing or sum is wrong, it has too many groups, its station isn't listed, or no body
  that its dialect allows could have arrived that way. In an undamaged body, only a short level can
  be doubted, or the rain that ends a marked Cambodian station's.
- **The sum.** A whole telegram is refused if its sum is wrong, as it is if one group turns into
  another number. No other telegram's sum is checked. A reading is marked as checked just when its
  telegram is whole, and any level that it was restored from was checked too.
- **Numbers.** A conversion is the nearest thousandth by its unit's factor.
- **Saved levels.** Once the levels file is read, each listed station gets its own saved level and
  keeps today's allowed change and `rain_left_out_if_dry`. A number of millimeters is rounded to the
  nearest step, with a tie going up, and refused just when the dialect couldn't send that. Any level
  comes back the same from the millimeters that are saved for it.
- **No crash.** No word makes the decoder panic or hang. No feed makes an index, a sum or a
  conversion in this program fail, apart from counting past 2^63.

The proofs about measurements and dry days take it that a telegram was sent as its dialect's table
says, and that its groups were only dropped or made unreadable. So a value, a measurement or a date
can still be wrong if:
- A telegram isn't whole, and a word was added or a digit turned into another.
- An outage joins the start of one telegram to the end of another that has the same station, day,
  hour and number of groups.
- Two outages close together leave a group that's made of others' digits.
- Two groups change places, or two changes cancel out in the sum.
- A Cambodian station sends the air's temperature with no water's, or one that isn't marked sends
  evaporation with no rain group before it.

In the first three cases the readings have `no` under `checked`, and no zero is implied. In the last
two they can have `yes`, and after a swap or changes that cancel out, an implied zero can be false.

## What's only tested
- **Splitting the feed into words** is compared with a plain version. Just the helpers that read
  five digits as their value, and `////` as 9999, are proved.
- **The tables and times.** The proofs use the program's own call signs, state tables, signs, units
  and factors, and its way of reading a heading's time. Tests say that those are right.
- **Reading the stations file,** including which stations it marks and which column names it
  refuses, though it's proved that it gives no station a last level.
- **Marking a station changes nothing else.** Whole and damaged feeds are read with and without the
  marks. Apart from implied zeros and Cambodia's unsure rain, they have to give the same readings,
  doubts and last levels.
- **The levels file.** That covers its text, its refusals and its lock, when it's saved, and that
  cutting a feed into runs changes nothing. Simulated kills, power failures and disk faults leave it
  whole and not ahead of the output. A script stalls real pipes, and where strace can run, checks
  that the output is synced first. It also runs the commands above for a day and for its repeat.
- **Writing.** Each reading and doubt gets one row, however the feed is cut into reads, and even if
  it then fails or a signal comes, and implied rain is written as 0.000. Just the helper that writes
  a value is proved to write nothing for a missing one.
- **Memory.** The splitter and the decoder allocate nothing but their findings, and the whole
  program gets through 10 MB of telegrams, damage or noise with a limit of 1 MB.
- **A damaged body keeps all that it can.** A group is left unplaced only if its kind really is
  unsure.

The tests also send every body of every dialect, turn each of its words into some 40 other things,
and cut every run of bytes out of a sample of feeds, in which no station reports twice for one hour.
No false reading may come out. With the changed words, and with each cut of a full telegram, every
value has to be a reading or a doubt. Every two bodies of one size are also joined between any of
their groups, as if sent for the same hour, and only an intact dry telegram may give a zero.

A plain model follows the stations' last levels, and adding a late level may change no other. If the
whole telegrams are in order, no checked reading may change when the damaged ones are taken away. In
any order, it has to be one that the whole telegrams give from one of them onward. A script sends
300,000 telegrams from 50,000 stations through the built program, with a tenth of them damaged, and
then again in six runs that share a levels file, and with half of the stations marked.

The built program's speed and memory were measured by hand. Twelve million such telegrams (880 MB)
take 5 to 8 seconds on one core, or 13 to 18 with `--doubts`, which syncs its file as it goes.
Memory stays under 15 MB, even when the feed is hundreds of megabytes of noise. With `--levels`
and 50,000 stations it's about 16 MB, and a run takes about a tenth longer, or up to a third if its
3 GB of output go to a file and have to be synced.
