// A station's call sign.

const max_size = 20

// The letters are in capitals and are padded with zeros, so that equal call signs are equal values.
// They aren't a Text, so that copying a contact doesn't allocate.
pub type CallSign { size: u8, letters: [Ascii; max_size] }
  claim 3 <= @size <= max_size
  claim every i in 0..max_size {
    if i < @size { @letters[i] is 'A'..='Z' | '0'..='9' | '/' } else { @letters[i] == 0 }
  }

pub CallSign is Equal

// Reads a call sign in either case. It has to be 3 to 20 ASCII letters, digits or slashes.
pub fn CallSign.of(text: Str) -> CallSign? {
  claim (result is not none)
    == (3 <= text.size <= 20
      and every c in text.bytes { c is 'A'..='Z' | 'a'..='z' | '0'..='9' | '/' })

  claim if result is some(sign) {
    sign.size == text.size and every i in 0..text.size { sign.letters[i] == text[i].upper_ascii() }
  }

  if not 3 <= text.size <= max_size { return none }
  var letters: [Ascii; max_size] = [0; max_size]
  for at, c in text.bytes {
    if not (c.is_letter() or c.is_digit() or c == '/') { return none }
    letters[at] = c.upper_ascii()
  }

  CallSign { size: u8(text.size), letters }
}

pub CallSign is Shown, FromText {
  misfit = "must be 3 to 20 ASCII letters, digits or slashes"

  fn text(self) -> Text {
    claim result.size == @size and every i in 0..@size { result[i] == @letters[i] }

    var text = ""
    for at in 0..@size { text.push(@letters[at]) }

    text
  }

  fn read(text: Str) -> CallSign? { CallSign.of(text) }
}
