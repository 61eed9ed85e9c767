import random
import ./helpers { refusal }

data Note { name: Text, note: Text }

Note is csv.Csv

fn read(text: Str) -> List<Note> {
  var notes = List<Note>()
  open_csv<Note>(text).each_row(row => notes.push(row))
  notes
}

fn random_text(edit rng: random.Rng, pieces: [Str]) -> Text {
  List.filled_by(rng.below(5), _ => pieces[rng.below(pieces.size)]).join("")
}

// A value, and a way to write it that doesn't begin with #.
fn random_cell(edit rng: random.Rng) -> (Text, Text) {
  if rng.below(2) == 0 {
    plain = "a" + random_text(edit rng, ["#", " #", "é"])
    return (plain, " ".repeat(rng.below(2)) + plain)
  }

  value = random_text(edit rng, ["#", "\n#", "\r\n #", "\n", "\"", ",", "é"])
  (value, "\"{value.replace("\"", "\"\"")}\"")
}

test "a file is refused at its first row that begins with #, and otherwise read whole" (seed: u32) {
  var rng = random.new(seed)
  ending = ["\n", "\r\n"][rng.below(2)]
  var text = "\u{FEFF}".repeat(rng.below(2)) + ending.repeat(rng.below(3))
  text.add(["#", " #", "\"a\n#\"", "a"][rng.below(4)] + ",name,note")

  var notes = List<Note>(), comment_lines = List<Int>()
  for _ in 0..rng.below(8) {
    text.add(ending.repeat(1 + rng.below(2)))
    (name, note) = (random_cell(edit rng), random_cell(edit rng))
    row = "{random_cell(edit rng).1},{name.1},{note.1}"
    if rng.below(6) == 0 {
      // A comment needn't be valid CSV.
      comment_lines.push(text.count("\n") + 1)
      comment = if rng.below(2) == 0 { row } else { random_text(edit rng, ["a", ",", "\"", "\r"]) }
      text.add(random_text(edit rng, [" ", "\t"]) + "#" + comment)
    } else {
      text.add(row)
      notes.push(Note { name: name.0, note: note.0 })
    }
  }

  text.add(ending.repeat(rng.below(2)))
  if comment_lines.first() is some(line) {
    expect refusal(() => read(text)) == "comments aren't supported, on line {line}"
  } else {
    expect read(text) == notes
  }
}

test "a mistake before a comment is reported first, even if the header is meant as a comment" {
  (text, message) = each(
    ("# Notes\n# by me\nname,note\n", "the header has no column named name"),
    ("name,note\na,5\" of rain\nb,\"c\n# d\"\n", refusal(() => read("name,note\na,5\" of rain\n"))),
  )
  expect refusal(() => read(text)) == message
}
