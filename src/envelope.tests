fn group_of(text: Str) -> Group { text.parse_digits(10) else panic("that's a group") }

const sent_text = "01027 51201 07072 10845 33120 51201 07072 61538"
const sent: List<Group?> = sent_text.words().map(word => some(group_of(word)))

fn with_group(index: Int, group: Group?) -> List<Group?> {
  var groups = copy sent
  groups[index] = group
  groups
}

fn without(index: Int) -> List<Group?> { sent[..index] + sent[index + 1..] }

fn utc(dialect: Dialect, month: Str, stamp: Str) -> Text? {
  "{time.Timestamp.of(try read_time(dialect, group_of(month), group_of(stamp)))}"
}

test "a telegram that arrives as it was sent is checked" {
  time_sent = time.parse("2027-01-07T00:00:00Z") else panic("that's a time")
  expect open(:laos, sent)
    == Envelope { station: 51_201, time: time_sent, dropped: 0, is_checked: true }
}

test "times are in each country's calendar and zone" {
  expect utc(:laos, "01027", "01060") == "2026-12-31T23:00:00Z"
  expect utc(:myanmar, "01027", "07070") == "2027-01-07T00:30:00Z"
  expect utc(:thailand, "02571", "29190") == "2028-02-29T12:00:00Z"
}

test "a time that doesn't exist is refused" {
  expect utc(:laos, "02027", each("29070", "00070", "07240")) is none
  expect utc(:laos, each("00027", "13027"), "07070") is none
}

test "a call sign has to be that of the station's country" {
  expect open(:thailand, sent) fails :bad_heading
}

test "any other number in place of any group is noticed" {
  index = each(0..sent.size)
  for group in 0..100_000 {
    if sent[index] != group { expect open(:laos, with_group(index, group)) fails }
  }
}

test "a damaged body or a garbled sum leaves the telegram unchecked" {
  expect open(:laos, with_group(each(3, 4, 7), none))
    is Envelope { dropped: 0, is_checked: false, .. }
  expect open(:laos, without(each(3, 4))) is Envelope { dropped: 1, is_checked: false, .. }
}

test "a damaged heading or closing is refused" {
  expect open(:laos, with_group(each(0, 1, 2), none)) fails :bad_heading
  expect open(:laos, with_group(each(5, 6), none)) fails :bad_closing
  expect open(:laos, without(each(0, 1, 2, 5, 6, 7))) fails
  expect open(:laos, sent[..each(0..sent.size)]) fails
}

test "a group too many is refused" {
  expect open(:laos, sent[..4] + sent[3..]) fails :too_many_groups
}

test "a wrong sum is refused" { expect open(:laos, with_group(3, 10_846)) fails :wrong_sum }
