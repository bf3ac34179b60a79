// Lays text out in whole lines that fit a terminal.
import unicode

const width = 76

// Some text as it was put on a page, before it was wrapped.
pub data Block { label: Text, text: Text }

// `blocks` is for claims about what's printed. It has all that's in `lines` but the headings.
pub type Page {
  pub readonly lines: List<Text> = [],
  pub readonly blocks: ProofOnly<List<Block>> = proof_only([]),
}
  claim every method { (old @lines).is_prefix_of(@lines) }

pub fn Page.new() -> Page { Page {} }

// The blocks that have a quotation mark in them.
pub spec fn Page.quoted(self) -> [Block] { @blocks.filter(block => block.text.has('"')) }

pub fn Page.blank(edit self) { @lines.push("") }

pub fn Page.heading(edit self, title: Str, rule: Str) {
  @blank()
  start = "{rule.repeat(3)} {title} "
  @lines.push(start + rule.repeat(max(width - unicode.display_width(start), 0)))
}

// Breaks the text at its spaces, into rows that fit in `room`. A wider word is never broken.
fn wrap(text: Str, room: Int) -> List<Text> {
  // Every word is kept, in order, and nothing is added.
  claim result.size > 0 and result.join(" ") == text.bytes.word_list().join(" ")

  words = text.words().list()
  var rows = List<Text>(), row = "", used = 0
  for at, word in words {
    size = unicode.display_width(word)
    if at > 0 and used + 1 + size > room {
      rows.push(replace(edit row, ""))
      used = 0
    } else if at > 0 {
      row.push(' ')
      used += 1
    }

    row.add(word)
    used += size
  }

  rows.push(row)
  rows
}

// The label begins the first line of the text, and the others are indented to match.
fn laid_out(text: Str, label: Str) -> List<Text> {
  spec margin = unicode.display_width(label)
  claim result.size == wrap(text, width - margin).size
  claim every at, row in wrap(text, width - margin) {
    result[at]
      == if at == 0 { label.bytes + row.bytes } else { repeated_byte(' ', margin) + row.bytes }
  }

  indent = unicode.display_width(label)
  rows = wrap(text, width - indent)
  List.filled_by(rows.size, at => if at == 0 {
    label + rows[at]
  } else {
    " ".repeat(indent) + rows[at]
  })
}

pub fn Page.add(edit self, text: Str, label: Str = "") {
  claim @lines == old @lines + laid_out(text, label)
  claim @blocks == old @blocks + [Block { label, text }]

  @lines.append(laid_out(text, label))
  @blocks = proof_only(@blocks + [Block { label, text }])
}

pub fn Page.paragraph(edit self, text: Str, label: Str = "") {
  claim @blocks == old @blocks + [Block { label, text }]

  @blank()
  @add(text, label)
}

test "long text wraps under its label" {
  var page = Page()
  page.add("horn ".repeat(16), "Q: ")
  expect page.lines == ["Q:" + " horn".repeat(14), "   horn horn"]
}

test "wrapping keeps every word, in order" (text: Text) {
  var page = Page()
  page.add(text.repeat(20))
  expect page.lines.join(" ").words().list() == text.repeat(20).words().list()
}
