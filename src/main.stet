import cli
import io
import ./page { Page }
import ./speech

// Give interviews as a charity runner in a rhinoceros suit, and read what the papers make of them.
data Options {}

Options is cli.Cli {}

fn show(page: Page) {
  for line in page.lines { Console.print(line) }
}

fn play() {
  var input = io.stdin()
  while input.read_line() is some(line) {
    var page = Page()
    page.add(speech.text(speech.words(line.utf8_lossy())), "You: ")
    show(page)
  }
}

fn main() -> u8 {
  _ = cli.read<Options>("rhino") catch e { return cli.report(e) }
  play() catch e { return io.report(2, "rhino: {e}") }
  0
}
