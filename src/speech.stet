// Lays out what a player says, so that every row of an 80-column screen shows who said it.
import ./command { Name, Remark }

// After the longest name and its brackets, this many characters fill 79 columns.
const width = 60

spec fn is_plain(text: [u8]) -> Bool {
  every byte in text { 32 <= byte <= 126 }
}

pub spec fn is_plain_lines(text: [u8]) -> Bool {
  text.last() == '\n' and every byte in text { 32 <= byte <= 126 or byte == '\n' }
}

spec fn starts_line(text: [u8], at: Int) -> Bool { at == 0 or text.get(at - 1) == '\n' }

// Whether each line of `text` begins with `label`, and fits in 79 columns.
pub spec fn has_label_on_every_row(text: [u8], label: [u8]) -> Bool {
  every at in 0..text.size {
    if starts_line(text, at) {
      text[at..].starts_with(label) and any end in at..=at + 79 { text.get(end) == '\n' }
    }
  }
}

spec fn without_spaces(text: [u8]) -> [u8] { text.filter(byte => byte != ' ') }

pub fn quote(speaker: Name, remark: Remark) -> Text {
  claim is_plain_lines(result) and has_label_on_every_row(result, "<{speaker}> ")
  claim result == wrap(remark).map(line => "<{speaker}> {line}\n").join("")

  var text = ""
  for line in wrap(remark) { text.add("<{speaker}> {line}\n") }
  text
}

// Breaks at the last space that leaves a line no wider than `width`, or else within the word.
fn wrap(remark: Remark) -> List<Text> {
  claim not result.is_empty()
  claim every line in result { line.size <= 60 and is_plain(line) }
  claim without_spaces(result.join("")) == without_spaces(remark)

  var lines = List<Text>(), rest: Str = remark
  while rest.size > width {
    invariant without_spaces(lines.join("")) + without_spaces(rest) == without_spaces(remark)

    end = rest[..width + 1].find_last(' ') else width
    (before, after) = (rest[..end], rest[end..])
    prove without_spaces(rest) == without_spaces(before) + without_spaces(after)

    proof trimming_drops_only_spaces(before)
    proof trimming_drops_only_spaces(after)
    lines.push(before.trim_end())
    rest = after.trim_start()
  }

  lines.push(rest)
  lines
}

proof fn trimming_drops_only_spaces(text: Str) {
  require is_plain(text)
  claim without_spaces(text.trim_end()) == without_spaces(text)
  claim without_spaces(text.trim_start()) == without_spaces(text)

  dropped = text.size - text.trim_start().size
  prove without_spaces(text.bytes[..dropped]) == []
}
