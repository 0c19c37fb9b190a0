import ./samples

// A word's line, its start and its number.
data Seen { line: Int, bytes: List<u8>, group: Int? }

fn seen(word: Word) -> Seen {
  Seen { line: word.line, bytes: word.bytes(), group: word.group }
}

fn split_in_chunks(feed: [u8], chunk_size: Int) -> List<Seen> {
  var splitter = Splitter.new(), found = List<Seen>()
  for chunk in feed.chunks(chunk_size) { splitter.split(chunk, word => found.push(seen(word))) }
  splitter.finish(word => found.push(seen(word)))
  found
}

fn groups_in(feed: Str) -> List<Int?> { split_in_chunks(feed, 1000).map(word => word.group) }

fn plain_split(feed: [u8]) -> List<Seen> {
  var found = List<Seen>()
  for index, line in feed.split('\n').list() {
    for word in samples.words_of(line) {
      digits = if word[1..] == "////".bytes { concat([word[..1], "9999"]) } else { copy word }
      group = if word.size == 5 { digits.parse_digits(10) } else { none }
      found.push(Seen { line: index + 1, bytes: word.first_items(16), group })
    }
  }

  found
}

test "a group is five digits, or a digit and four slashes" {
  expect groups_in("00000 10845\t99999\r\n3////") == [0, 10_845, 99_999, 39_999]
  expect groups_in("1084 108455 1O845 ///// 10/// +1234").all(group => group is none)
}

test "an end sign is a word at once, even with no space around it" {
  var splitter = Splitter.new(), signs = List<Bool>()
  splitter.split("10845=", word => signs.push(word.is_end_sign()))
  expect signs == [false, true]
}

test "a call sign needs no space before it, but it has to end its word" {
  expect split_in_chunks("61688LAO KHMMR #KHMMMR THAI {"#".repeat(20)}VNM", each(1, 1000))
      .map(word => word.bytes.utf8_lossy())
    == ["61688", "LAO", "KH", "MMR", "#KHM", "MMR", "THAI", "#".repeat(16), "VNM"]
}

test "any byte in any place of a group is read as the plain version reads it" {
  for place in 0..6 {
    for byte in 0..256 {
      var feed = copy "90909 and enough to fill a load".bytes
      feed[place] = u8(byte)
      expect split_in_chunks(feed, 1000) == plain_split(feed)
    }
  }
}

table Piece | text: Str {
  group     | "10845"
  spaced    | "98760 "
  digit     | "7"
  slashes   | "////"
  space     | " "
  line_end  | "\r\n"
  end       | "="
  call_sign | "LAO"
  noise     | "é#\t"
}

test "words don't depend on where the chunks end" (pieces: List<Piece>, chunk_size: u8) {
  feed = pieces.map(piece => piece.text).join("")
  expect split_in_chunks(feed, Int(chunk_size) + 1) == plain_split(feed)
}

test "any bytes are split as the plain version splits them" (feed: List<u8>) {
  expect split_in_chunks(feed, 1000) == plain_split(feed)
}
