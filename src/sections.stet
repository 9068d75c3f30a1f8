// A section of the report, which is a title and a table.
import unicode { Align }

// A cell brings its column's heading and alignment, so that a column is defined in one place.
pub type Entry { heading: Str, align: Align, text: Text }

pub fn left(heading: Str, take text: Text) -> Entry { Entry { heading, align: :left, text } }
pub fn right(heading: Str, take text: Text) -> Entry { Entry { heading, align: :right, text } }

pub type Section { title: Text, alignments: List<Align> = [], rows: List<List<Text>> = [] }

// Until it has a row, a section is just its title.
pub fn Section.new(take title: Text) -> Section { Section { title } }

// The first row sets the columns.
pub fn Section.add_row(edit self, take entries: List<Entry>) {
  require @rows.is_empty() or entries.size == @alignments.size

  if @rows.is_empty() {
    @alignments = entries.map(entry => entry.align)
    @rows.push(entries.map(entry => "{entry.heading}"))
  }

  var row = List<Text>()
  row.reserve(entries.size)
  for entry in take entries { row.push(take entry.text) }
  @rows.push(row)
}

// Adds a row that's blank but for its last column.
pub fn Section.continue_row(edit self, take text: Text) {
  require not @alignments.is_empty()

  var row: List<Text> = List.filled(@alignments.size, "")
  row[row.size - 1] = text
  @rows.push(row)
}

// Adds a blank line and then the section. A report can be very long, so this saves copying it.
pub fn Section.add_to(self, edit report: Text) {
  report.add("\n{@title}\n")
  for line in unicode.format_table(@rows, @alignments).lines() { report.add("  {line}\n") }
}

test "cells line up under their headings, and no line ends in a space" {
  var section = Section("Title")
  section.add_row([right("Number", "1"), left("Word", "a"), left("Note", "first")])
  section.continue_row("second")
  section.add_row([right("Number", "22"), left("Word", "b"), left("Note", "")])
  var report = "Start\n"
  Section("Empty").add_to(edit report)
  section.add_to(edit report)
  expect report == """
    Start

    Empty

    Title
      Number  Word  Note
           1  a     first
                    second
          22  b

    """
}
