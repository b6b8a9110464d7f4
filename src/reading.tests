// Reads the parts and the figures of a printed leaflet. It shares no code with the program.
import ./exact { Exact, exact }

// The text that follows a household's heading. It has a blank line at each end.
pub data Section { name: Text, text: Text }

// Returns the top of the leaflet, and each household's section.
pub fn split_by_household(leaflet: Str) -> (Text, List<Section>) {
  paragraphs = leaflet.split_text("\n\n").list()
  parts = paragraphs.split_where(paragraph => is_heading(paragraph))
  var sections = List<Section>()
  for at, heading in paragraphs.filter(paragraph => is_heading(paragraph)) {
    sections.push(Section {
      name: heading.lines()[0],
      text: "\n\n{parts[at + 1].join("\n\n")}\n\n",
    })
  }

  (parts[0].join("\n\n"), sections)
}

fn is_heading(paragraph: Str) -> Bool { paragraph.ends_with("--") }

// Returns what follows `start`, up to `end` or else all of it.
pub fn between(text: Str, start: Str, end: Str) -> Text {
  (text.cut_text(start).1 else panic("no `{start}` in {text}")).cut_text(end).0
}

// Returns the lines under a note's title.
pub fn note_in(printed: Str, title: Str) -> List<Text> {
  note = between(printed, "\n\n{title}", "\n\n")
  if note == ": none" { return [] }
  expect note.starts_with("\n")
  note.lines()[1..].map(line => copy line.trim())
}

pub fn cells_in(line: Str) -> List<Text> {
  line.split_text("  ").filter(cell => not cell.is_blank()).map(cell => copy cell.trim())
}

// Returns what's written in place of each `#` in the pattern, or none if the line is worded
// otherwise.
pub fn written_figures(line: Str, pattern: Str) -> List<Text>? {
  words = pattern.split('#').list()
  var rest = try line.strip_prefix(words[0]), found = List<Text>()
  for at in 1..words.size {
    (figure, after) = if at == words.size - 1 {
      (try rest.strip_suffix(words[at]), "")
    } else {
      (before, following) = rest.cut_text(words[at])
      (before, try following)
    }

    if not figure.bytes.all(byte => "0123456789 ./-".has(byte)) { return none }
    found.push(figure)
    rest = after
  }

  found
}

// Returns the values of those figures.
pub fn figures(line: Str, pattern: Str) -> List<Exact>? {
  (try written_figures(line, pattern)).map(figure => number(figure))
}

pub fn number(text: Str) -> Exact {
  plain = text.replace(" ", "")
  (decimal, divisor) = plain.cut('/')
  var top: i128 = 0, bottom: i128 = (divisor else "1").to_int() else panic("bad number {text}")
  for digit in decimal.trim_prefix("-").replace(".", "").bytes {
    top = top * 10 + (digit.to_digit(10) else panic("bad number {text}"))
  }

  for _ in 0..(decimal.cut('.').1 else "").size { bottom *= 10 }
  exact(if decimal.starts_with("-") { -top } else { top }, bottom)
}
