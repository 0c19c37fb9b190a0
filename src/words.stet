// Splits a feed into words: five-digit groups, call signs, end signs and whatever is garbled.
//
// The feed arrives in chunks that may end anywhere, even inside a word. Only the start of a word is
// kept, so a line that sends noise for hours takes no memory.
import ./dialects { Dialect }

pub type Digit = Int where 0 <= it <= 9

// The four digits that follow a group's first.
pub type Field = Int where 0 <= it <= 9999

pub type Group = Int where 0 <= it <= 99_999

// The field of a reading that wasn't taken. It may also be written as ////.
pub const missing_field = 9999

pub const group_size = 5
pub const max_kept_bytes = 16
const call_sign_size = 3
const end_sign = '='

pub fn first_digit(group: Group) -> Digit { group / 10_000 }
pub fn field(group: Group) -> Field { group % 10_000 }

pub data Word {
  line: Int,
  size: Size = 0,
  start: [u8; max_kept_bytes] = [0; max_kept_bytes],  // Bytes past `size` mean nothing.
  group: Group? = none,
}

// The word as it arrived, or the start of a long one.
pub fn Word.bytes(self) -> [u8] { @start[..min(@size, max_kept_bytes)] }

pub fn Word.is_end_sign(self) -> Bool { @size == 1 and @start[0] == end_sign }

pub type Splitter {
  word: Word,  // This is the word that's being gathered, which may be empty.
  tail: [u8; call_sign_size] = [0; call_sign_size],  // These are the last bytes that were gathered.
}

pub fn Splitter.new() -> Splitter { Splitter { word: Word { line: 1 } } }

// Calls `visit` with each word that ends in this chunk. An end sign is a word by itself and needs
// no space after it, so a telegram never waits for the next one.
pub fn Splitter.split(edit self, chunk: [u8], visit: fn(Word)) {
  claim terminates

  var at = 0
  while at < chunk.size {
    // Most words are clean groups, which are read in one step.
    if @word.size == 0
        and at <= chunk.size - max_kept_bytes
        and ends_word(chunk[at + group_size])
        and five_digits(chunk.load_le64(at)) is some(group) {
      var word = Word { line: @word.line, size: group_size, group }
      word.start.copy_from(chunk[at..at + max_kept_bytes])
      visit(word)
      at += group_size + Int(chunk[at + group_size] == ' ')
      continue
    }

    byte = chunk[at]
    at += 1
    if not ends_word(byte) {
      @gather(byte)
      continue
    }

    @finish(visit)
    if byte == '\n' { @word.line += 1 }
    if byte == end_sign {
      @gather(byte)
      @finish(visit)
    }
  }
}

// Calls `visit` with the word that's being gathered, if there is one. Call it when the feed ends.
pub fn Splitter.finish(edit self, visit: fn(Word)) {
  // A call sign needs no space before it. Otherwise one stray byte, or a group that was cut off,
  // would cost the whole of the next telegram.
  if @word.size > call_sign_size and Dialect.with_call_sign(@tail) is some(dialect) {
    @word.size -= call_sign_size
    @hand_over(visit)
    for byte in dialect.call_sign.bytes { @gather(byte) }
  }

  @hand_over(visit)
}

fn Splitter.hand_over(edit self, visit: fn(Word)) {
  if @word.size == 0 { return }
  @word.group = read_group(@word.bytes())
  visit(@word)
  @word.size = 0
}

fn Splitter.gather(edit self, byte: u8) {
  if @word.size < max_kept_bytes { @word.start[@word.size] = byte }
  @word.size += 1
  @tail = [@tail[1], @tail[2], byte]
}

fn ends_word(byte: u8) -> Bool { byte is ' ' | '\n' | '\r' | '\t' | '=' }

fn read_group(text: [u8]) -> Group? {
  // Four slashes are a reading that wasn't taken, and never a number.
  claim if text is [first, '/', '/', '/', '/'] and '0' <= first <= '9' {
    result == (Int(first) - 48) * 10_000 + 9999
  }

  if text.size != group_size { return none }
  if text.ends_with("////") {
    return Int(try text[0].to_digit(10)) * 10_000 + missing_field
  }

  five_digits(text.load_le64_padded())
}

// Reads the five lowest bytes as digits, all at once. The lowest is the first.
fn five_digits(bytes: u64) -> Group? {
  claim (result is not none) == every place in 0..5 { 0 <= digit_at(bytes, place) <= 9 }
  claim if result is some(group) {
    group
      == 10_000 * digit_at(bytes, 0)
        + 1000 * digit_at(bytes, 1)
        + 100 * digit_at(bytes, 2)
        + 10 * digit_at(bytes, 3)
        + digit_at(bytes, 4)
  }

  digits = (bytes ^ 0x30_3030_3030) & 0xff_ffff_ffff

  // A byte is a digit if neither it nor six more than it reaches 16.
  if (digits | (digits + 0x06_0606_0606)) & 0xf0_f0f0_f0f0 != 0 { return none }

  // This comes before the products, which would swamp its proof.
  prove every place in 0..5 { 0 <= digit_at(bytes, place) <= 9 } by bits

  pairs = digits * 10 + (digits >> 8)
  prove Int(pairs & 0xff) == 10 * digit_at(bytes, 0) + digit_at(bytes, 1) by bits
  prove Int((pairs >> 16) & 0xff) == 10 * digit_at(bytes, 2) + digit_at(bytes, 3) by bits
  prove Int(digits >> 32) == digit_at(bytes, 4) by bits
  Int(pairs & 0xff) * 1000 + Int((pairs >> 16) & 0xff) * 10 + Int(digits >> 32)
}

// Which digit a byte is, if it is one.
spec fn digit_at(bytes: u64, place: Place) -> Int { Int((bytes >> (8 * place)) & 0xff) - 48 }

type Place = Int where 0 <= it < group_size
