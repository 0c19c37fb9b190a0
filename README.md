# River Gauge Telegram Reader

`gauges` decodes Mekong river reports that are written as five-digit groups, in five invented
dialects. It reads a feed for as long as it lasts, writes uniform readings as each telegram ends,
and lists the groups that it doubts. When it can't be sure what a group means, it doesn't guess.

    stet build -o tmp/gauges
    tmp/gauges --stations example/stations.csv example/feed.txt

With no feed named, it reads standard input. Readings go to standard output. A value is `observed`,
`restored` from a short level, or `missing` and empty. These are some of the example's:

    station,time,measurement,value,unit,status,checked
    51201,2027-01-07T00:00:00Z,level,9.950,m,observed,yes
    61301,2027-01-07T00:00:00Z,rain,,mm,missing,yes
    51201,2027-01-08T00:00:00Z,level,10.120,m,restored,no

Doubts go to standard error, or are added to the file that `--doubts` names:

    line,group,station,reason
    5,33?80,51201,garbled
    5,40254,51201,meaning_unsure

The stations file is a CSV with the columns `station` and `allowed_change_cm_per_day`. The exit code
is 0 if nothing was doubtful, 1 if something was, 2 for a wrong option or input that can't be read,
and 3 if output was lost.

## A telegram

    LAO  01027 51201 07072  10995 33120  51201 07072 61688=
         MMYYY SSSSS DDHHN  the body     SSSSS DDHHN CCCCC

- The call sign chooses the dialect. `MMYYY` is the month and the year's last three digits.
- `SSSSS` is the station, whose first digit is its country's.
- `DDHHN` is the local day and hour, and the number of groups in the body.
- The closing repeats those two. `CCCCC` is the last five digits of the sum of all the other groups.
- A body's group is a digit that says what it is, and four for the value. `////` or `9999` is a
  reading that wasn't taken, and counts as 9999 in the sum.

A body has two sections. Any group can be left out, but the rest keep this order, and the second
section needs its sign before it. A level is sent in full or short, and not both.

| Call sign, first digit | First section | Sign | Second section |
|-|-|-|-|
| MMR, 4 | `1` level in 0.01 ft, or `20` and its last three digits; `3` discharge in 100 ft³/s; `4` water in 0.1 °F | `66666` | `3` rain in 0.01 in; `4` air in 0.1 °F |
| LAO, 5 | `1` level in cm, or `20` and its last three digits; `3` discharge in m³/s, or in tens after `88888`; `4` water in 0.1 °C | `99999` | `1` rain and `2` evaporation in 0.1 mm; `4` air in 0.1 °C |
| THA, 6 | `1` rain and `2` evaporation in 0.1 mm; `3` air in 0.1 °C | `55555` | `1` level in cm, or `200` and its last two digits; `3` discharge in m³/s |
| KHM, 7 | `0` level in cm, or `10` and its last three digits; `2` discharge in 10 m³/s, upstream after `66666`; `3` water, and a second `3` air, in 0.1 °C | `77777` | `0` rain in mm, and a second `0` evaporation in 0.1 mm |
| VNM, 8 | `2` level in cm plus 500, or `100` and its last two digits; `4` discharge in 10 m³/s, upstream after `77777` | `88888` | `2` rain in 0.1 mm; `5` air in 0.1 °C |

Myanmar's clocks are at UTC+6:30, and the others' at UTC+7. Thailand's years are Buddhist, so 2027
is `570`.

## Damage
If part of a body is lost, the reader follows every way through the dialect's table that could have
left what arrived, and keeps the values on which they all agree.

| Reason | What's doubtful |
|-|-|
| `garbled`, `dropped` | A word that isn't a group, or a group that the heading counts but never came |
| `meaning_unsure` | A group whose meaning depends on one that was lost |
| `next_to_gap` | A group that may come just before a dropped one, so its last digits may be a later group's |
| `no_last_level`, `no_level_fits`, `several_levels_fit`, `too_many_digits` | A short level that can't be restored |
| `outside_telegram` | A word with no call sign before it |
| `bad_heading`, `bad_closing`, `too_many_groups`, `wrong_sum` | A whole telegram, which can't be trusted |
| `unknown_station`, `not_in_table` | A whole telegram, from an unlisted station or with a body that its dialect doesn't allow |

Two faults in one telegram can hide each other. If a group is unreadable or dropped, the sum can't
be checked, so a changed digit or an added word elsewhere may go unseen. Those readings have `no`
under `checked`. Nor does the sum show two changes that cancel out.

## What's proved
- However many of a body's groups are dropped or unreadable, each of the rest is given the kind that
  it was sent as, or none, and each that came just before a dropped one is marked.
- A telegram is accepted only if its heading and its closing name the same station, in the call
  sign's country.
- A short level is restored exactly when one level, and no other, has its digits and lies within the
  allowed change of the last level. The result is that level.
- A field of 9999 becomes a missing reading, whose cell is empty, and no other field does. It leaves
  the station's last level alone.
- Five digits are read as their value, and a conversion is the nearest thousandth by its unit's
  factor.
- No feed makes an index, a sum or a conversion in this program fail, apart from counting past 2^63.

## What's only tested
The code that joins those parts is only tested. So are splitting the feed into words, reading `////`
as 9999, the dialects' tables and factors, times, the sum and the rest of the CSV.

The tests send every body of every dialect, turn each of its words into some 40 other things, and
cut every run of bytes out of a sample of feeds. No false reading may come out. They also check that
a group is left unplaced only if its kind really is unsure. A script sends 300,000 telegrams from
50,000 stations through the built program, with a tenth of them damaged.

Speed and memory were measured by hand. Twelve million such telegrams (880 MB) take about 5 seconds
on one core, or 10 with `--doubts`, which syncs its file as it goes. Memory stays under 15 MB, even
when the feed is hundreds of megabytes of noise.
