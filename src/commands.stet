// Lines that look something up or complain, in place of answering.
import ./stories { Paper }
import ./week { interview_count }

pub table Verb | summary: Str {
  compare      | "set each article beside all that you said"
  transcript   | "show the questions and your answers in full"
  papers       | "read the papers again"
  complain     | "ask the Press Council for a correction"
  help         | "show this"
  quit         | "leave the game"
}

// These are all the interviews and papers that it names, in order. `days` counts from 0.
pub data Command { verb: Verb, days: List<Size> = [], papers: List<Paper> = [] }

pub type Mistake { pub readonly word: Text }

// A command begins with a slash. Its verb alone will do too, since "quit" is seldom an answer.
pub fn parse(line: Str) -> Command? {
  lowered = line.trim().lower_ascii()
  rest = lowered.strip_prefix("/") else return Command { verb: try Verb.from_name(lowered) }
  words = rest.words().list()
  first = words.first() else return Command { verb: :help }
  var command = Command { verb: Verb.from_name(first) else fail Mistake { word: first } }
  for word in words[1..] {
    if word.to_int() is some(number) and 1 <= number <= interview_count {
      command.days.push(number - 1)
    } else if Paper.from_name(word) is some(paper) {
      command.papers.push(paper)
    } else {
      fail Mistake { word }
    }
  }

  command
}

expect parse(" QUIT ") == Command { verb: :quit }
expect parse("/compare snoop 2") == Command { verb: :compare, days: [1], papers: [:snoop] }

expect parse("/papers snoop 3 clash 1")
  == Command { verb: :papers, days: [2, 0], papers: [:snoop, :clash] }

expect parse("quit is not a word I know") is none
expect parse("/comprae") fails Mistake { word: "comprae" }
expect parse("/papers 5") fails Mistake { word: "5" }
