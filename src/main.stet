import cli
import io
import ./game { Game }
import ./page { Page }

// Give interviews as a charity runner in a rhinoceros suit, and read what the papers make of them.
data Options {}

Options is cli.Cli {}

fn show(page: Page) {
  claim io.printed() == page.lines.flat_map(line => "{line}\n".bytes)

  for line in page.lines { Console.print(line) }
}

fn play() {
  claim never uses Console except [show]

  var input = io.stdin(), game = Game()
  show(game.opening())
  while not game.is_finished() {
    line = input.read_line() else return
    show(game.respond(line.utf8_lossy()))
  }
}

fn main() -> u8 {
  _ = cli.read<Options>("rhino") catch e { return cli.report(e) }
  play() catch e { return io.report(2, "rhino: {e}") }
  0
}
