// How volumes and copies are numbered, on the page and in the server's messages.

// A volume's copies are lettered from A to Z.
pub const max_copies = 26

pub fn part_number(volume_number: Int) -> Text { volume_number.zero_pad(4) }

pub fn shelfmark(volume_number: Int, copy_index: Int) -> Text {
  letter = "ABCDEFGHIJKLMNOPQRSTUVWXYZ".get(copy_index) else '?'
  "{part_number(volume_number)}-{Char(letter)}"
}

expect shelfmark(7, 0) == "0007-A"
expect shelfmark(12345, 25) == "12345-Z"

// The volume's number and the copy's index. It takes either case, and any number of leading zeros.
pub fn parse(typed: Str) -> (Int, Int)? {
  (digits, some(rest)) = typed.trim().cut('-') else return none
  [letter] = rest.bytes.upper_ascii() else return none
  if letter is not 'A'..='Z' { return none }
  (try digits.bytes.parse_digits(10), Int(letter - 'A'))
}

expect parse(each("0001-B", "1-b", "01-B", " 000001-b ")) == (1, 1)
expect parse(each("", "1", "1-", "-B", "+1-B", "1-BB", "1-2", "1-é", "1 0-B", "1-B-")) is none
expect parse("18446744073709551617-B") is none

test "a shelfmark reads back as its own copy" (volume_number: Size) {
  for copy_index in 0..max_copies {
    expect parse(shelfmark(volume_number, copy_index)) == (volume_number, copy_index)
  }
}
