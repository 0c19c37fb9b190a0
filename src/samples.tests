// Stations and telegrams for the other tests to use.
import ./decoder { Decoder }
import ./dialects { Dialect, Kind }
import ./findings { Findings }
import ./stations
import ./words { Splitter }

pub const station_list = """
  station,allowed_change_cm_per_day
  41001,50
  51201,50
  51202,50
  61301,30
  71401,50
  81501,30
  """

pub const gauges = stations.parse(station_list)

// The same stations. All but 51202 leave out a dry day's rain.
pub const list_with_rain_left_out: Text = station_list.lines()
  .map(row => {
    if row.starts_with("station") { return "{row},rain_left_out_if_dry\n" }
    if row.starts_with("51202") { "{row},no\n" } else { "{row},yes\n" }
  })
  .join("")

pub const gauges_with_rain_left_out = stations.parse(list_with_rain_left_out)

// These allow larger changes, such as 150 cm a day for 51201 and 40 for 61301.
pub const example_station_list: Str = embed "../example/stations.csv"

// Reads all of a feed from the stations in `station_list`.
pub fn decode(feed: [u8]) -> Findings {
  var feed_decoder = Decoder.new(gauges)
  decode_with(edit feed_decoder, feed)
}

pub fn decode_with(edit feed_decoder: Decoder, feed: [u8]) -> Findings {
  var splitter = Splitter.new(), found = Findings {}
  splitter.split(feed, word => feed_decoder.read(word, edit found))
  splitter.finish(word => feed_decoder.read(word, edit found))
  feed_decoder.finish(edit found)
  found
}

// A feed's words, as NOTES.md describes them.
pub fn words_of(feed: [u8]) -> List<List<u8>> {
  var found = List<List<u8>>()
  for word in feed.replace("=", " = ").split_in(ascii_set(" \t\r\n")) {
    has_call_sign = ["MMR", "LAO", "THA", "KHM", "VNM"].any(call_sign => word.ends_with(call_sign))
    at = if has_call_sign { word.size - 3 } else { 0 }
    for piece in [word[..at], word[at..]] {
      if not piece.is_empty() { found.push(piece) }
    }
  }

  found
}

// Puts a heading and a closing around a body, as a station would. It's sent in January 2027.
pub fn telegram(station: Int, body: Str, day: Int = 7, hour: Int = 7) -> Text {
  call_sign = ["MMR", "LAO", "THA", "KHM", "VNM"][station / 10_000 - 4]
  month = if call_sign == "THA" { "01570" } else { "01027" }
  repeated = "{station} {day.zero_pad(2)}{hour.zero_pad(2)}{body.words().count()}"
  groups = "{month} {repeated} {body} {repeated}".words().list()
  sum = groups.sum(group => group.replace("/", "9").to_int() else panic("{group} isn't a group"))
  "{call_sign} {groups.join(" ")} {(sum % 100_000).zero_pad(5)} =\n"
}

// Every body that a dialect allows, as each group's first digit and kind.
pub fn all_bodies(dialect: Dialect) -> List<List<(Int, Kind)>> {
  var bodies: List<List<(Int, Kind)>> = [[]], at = 0
  while at < bodies.size {
    body = copy bodies[at]
    for digit in 0..10 {
      kind = dialect.next(body.last()?.1 else :heading, digit) else continue
      bodies.push(body + [(digit, kind)])
    }

    at += 1
  }

  bodies
}
