// How volumes and copies are numbered, on the page and in the server's messages.

// A volume's copies are lettered from A to Z.
pub const max_copies = 26

pub fn part_number(volume_number: Int) -> Text { volume_number.zero_pad(4) }

pub fn shelfmark(volume_number: Int, copy_index: Int) -> Text {
  letter = "ABCDEFGHIJKLMNOPQRSTUVWXYZ".get(copy_index) else '?'
  "{part_number(volume_number)}-{Char(letter)}"
}

expect shelfmark(7, 0) == "0007-A"
expect shelfmark(12345, 25) == "12345-Z"
