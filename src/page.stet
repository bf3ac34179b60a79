// Lays text out in whole lines that fit a terminal.
import unicode

const width = 76

pub type Page { pub readonly lines: List<Text> = [] }

pub fn Page.new() -> Page { Page {} }

pub fn Page.blank(edit self) { @lines.push("") }

pub fn Page.heading(edit self, title: Str, rule: Str) {
  @blank()
  start = "{rule.repeat(3)} {title} "
  @lines.push(start + rule.repeat(max(width - unicode.display_width(start), 0)))
}

// Wraps the text at its spaces. The label begins the first line, and the others are indented to
// match. A word that's wider than the page is never broken.
pub fn Page.add(edit self, text: Str, label: Str = "") {
  indent = unicode.display_width(label)
  var line: Text = label, used = indent, is_fresh = true
  for word in text.words() {
    size = unicode.display_width(word)
    if not is_fresh and used + 1 + size > width {
      @lines.push(replace(edit line, " ".repeat(indent)))
      used = indent
    } else if not is_fresh {
      line.push(' ')
      used += 1
    }

    line.add(word)
    used += size
    is_fresh = false
  }

  @lines.push(line)
}

pub fn Page.paragraph(edit self, text: Str, label: Str = "") {
  @blank()
  @add(text, label)
}

test "long text wraps under its label" {
  var page = Page()
  page.add("horn ".repeat(16), "Q: ")
  expect page.lines == ["Q:" + " horn".repeat(14), "   horn horn"]
}

test "wrapping keeps every word, in order" (text: Text) {
  var page = Page()
  page.add(text.repeat(20))
  expect page.lines.join(" ").words().list() == text.repeat(20).words().list()
}
