// The lines that one turn prints.
import unicode/wrapping

const width = 78

pub type Page { pub readonly lines: List<Text> = [] }

pub fn Page.new() -> Page { Page {} }

// The source's own line breaks in `text` are ignored.
fn Page.wrap(edit self, first_margin: Str, text: Str) {
  room = F64(width - first_margin.size)
  rows = wrapping.at_spaces(text.replace("\n", " "), room, word => F64(word.char_count()))
  for index, row in rows {
    @lines.push(
      if index == 0 { "{first_margin}{row}" } else { " ".repeat(first_margin.size) + row }
    )
  }
}

// Starts a paragraph.
pub fn Page.tell(edit self, text: Str) {
  if not @lines.is_empty() { @lines.push("") }
  @wrap("", text)
}

pub fn Page.speak(edit self, name: Str, speech: Str) { @tell("{name}: \"{speech}\"") }

// Adds an item of a list to the paragraph above.
pub fn Page.item(edit self, text: Str) { @wrap("  - ", text) }

// Adds a line to the paragraph above, and leaves it whole however long it is.
pub fn Page.unbroken(edit self, take line: Text) { @lines.push(line) }

test "paragraphs are set apart, and a long item hangs under its first word" {
  var page = Page()
  page.speak("Hodan", "Sit\ndown.")
  page.tell("Notes:")
  page.item("camel ".repeat(13))
  expect page.lines
    == ["Hodan: \"Sit down.\"", "", "Notes:", "  - camel" + " camel".repeat(11), "    camel"]
}
