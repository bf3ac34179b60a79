// Draws sentences with neither a subject nor a verb, and the sentences that are nearest to them.
import ./friends
import ./helpers { interview }
import ./stories { Remark, Story }

// All that /compare and a friend in the room have to go on.
fn heard(line: Str) -> List<Remark> { friends.remarks_of(interview("", "", line)) }

fn stated(line: Str) -> List<Story> {
  heard(line).filter(remark => remark.stance == :stated).map(remark => remark.story)
}

table Opening | text: Str {
  denial      | "I never took the bus"
  reply       | "No, I didn't"
  me          | "I sat down"
  friend      | "Gerald is my friend"
  defence     | "Gerald never cheated"
}

table Lead | text: Str {
  bare     | ""
  what     | "what a "
  such     | "such a "
  you      | "you "
  adverb   | "clearly a "
  sworn    | "damned "
  twisted  | "twisted little "
  wicked   | "what a wicked, barefaced "
  denied   | "not a "
  mean     | "how mean, "
}

table Label | text: Str {
  lie       | "lie"
  liar      | "liar"
  cheat     | "cheat"
  thief     | "thief"
  fool      | "fool"
  hero      | "hero"
  rumour    | "fraud, and a stupid claim"
}

table Joint | text: Str {
  bang      | "! "
  stop      | ". "
  comma     | ", "
  both      | " and "
  but       | ", but "
}

test "exclamations that name nobody add nothing to what was said" (
  opening: Opening,
  outbursts: List<(Lead, Label, Joint)>,
) {
  line = "{opening.text}. "
    + outbursts.map(((lead, label, joint)) => lead.text + label.text + joint.text).join("")
  expect (line, heard(line)) == (line, heard(opening.text))
}

test "crying lie never undoes a denial, whatever comes next" {
  denial = each("I never took the bus", "Gerald never cheated", "The charity is not a joke")
  cry = each(
    "What a lie",
    "Liar",
    "You liar",
    "A wicked lie",
    "What a lie about me",
    "Dear me, what a lie",
    "Lying toad",
  )
  line = "{denial}{each(". ", "; ")}{cry}{each("!", ", I ran every step", " I ran", ", that is")}"
  expect (line, stated(line)) == (line, [])
}

test "an exclamation that names us is about us" {
  opening = each("", "I sat down. ", "Gerald sat down. ")
  expect stated(
    opening
      + each("Gerald, what a cheat!", "Lying giraffe!", "Gerald, what a lie!", "Gerald, you liar!")
  ) == [:accusation]
  expect stated(opening + each("Me, a hero!", "Brave little me!")) == [:glory]
}

test "a sentence with a subject or a verb still borrows" {
  (opening, scandal) = each(("I sat down", Story.doping), ("Gerald sat down", Story.accusation))
  sentence = each(
    "Had a beer",
    "Then downed some beer",
    "Usually drink beer",
    "Sank a pint",
    "Used steroids",
    "Taking the pills",
    "Drunk, but it was a long day",
    "Tall and drunk I think",
    "Took a rest, and a beer",
  )

  expect (sentence, stated("{opening}. {sentence}.")) == (sentence, [scandal])
}

test "a verb alone is no exclamation" {
  expect stated("I sat down. {each("Lied", "Cheated")}.") == [:fraud]
}

test "a short reply still answers the question" {
  before = each("", "I sat down. ", "Gerald sat down. ", "I sat down. What a lie! ")
  expect heard(before + each("Yes!", "Of course.")) == [Remark { story: :ride, stance: :stated }]
  expect heard(before + each("No!", "Nonsense!")) == [Remark { story: :ride, stance: :denied }]
}

test "what's held back is said if the sentence goes on to name its subject" {
  expect stated("Gerald sat down. What a cheat{each(", Gerald!", " he is!")}").has(:accusation)
  expect stated("I sat down. What a cheat, Gerald!") == []
}

test "an exclamation still tells a story that needs no subject" {
  expect stated("I sat down. Agony! Thanks to the crowd!") == [:courage, :gratitude]
}

test "the example in README.md of an exclamation that's misread" {
  expect stated("Gerald came first. What a cheat!") == []
}
