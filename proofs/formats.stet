// Lemmas that show that the text reports can be split back into their lines.

part of guardband

// Whether `lines` would give this text back whole. It drops a byte order mark and a final CR.
spec fn is_one_line(text: [u8]) -> Bool {
  text.size > 0 and not text.has('\n') and text[0] < 128 and text[text.size - 1] != '\r'
}

proof fn two_lines(first: [u8], second: [u8]) {
  require is_one_line(first), is_one_line(second)

  claim (first + "\n" + second).line_list() == [first, second]
}

proof fn name_has_no_line_break(name: UnitName) {
  claim not name.has('\n')

  if name.find('\n') is some(at) {
    utf8_chars_cut(name, at)
    prove utf8_chars(name[at..])[0] == '\n'
    prove utf8_chars(name)[utf8_chars(name[..at]).size] == '\n'
  }
}

proof fn joined_lines(lines: [[u8]]) {
  require lines.size > 0, every line in lines { not line.has('\n') }

  claim lines.join("\n").parts('\n') == lines

  before = lines[..lines.size - 1]
  if before.size > 0 { joined_lines(before) }
}
