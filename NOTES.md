# Notes

## Open questions about the spec
- Is a 'd "had" or "would" in a short reply to a supposition? A short form has to be heard as it's written
  out, but `They say I cheated. That had me` confesses and `They say I cheated. That would me` doesn't, so
  `That'd me` can't match both. It's heard as "would", which confesses nothing.

## Rules that must always hold
### Quotations
- Everything inside quotation marks is something I really said, in the order I said it, with my words as I
  typed them. A short form is never split or written out.
- Wherever words were taken out of the middle of a quotation, I can see a cut mark.
- A paper prints the available excerpt that best suits its angle.
- No article quotes me using one of the swear words that README.md lists.

### Who knows what
- Nobody reacts to something that they neither read nor heard in person. A paper reports, and a friend who
  stayed away believes, only what the quotations say, read through as they were printed. Only a paper's
  own reporter and readers react to its correction, and only to what that prints.
- The next day's questions follow from what was printed.

### What I'm heard to say
- Neither /compare nor a friend who was there hears a confession in an honest answer that's given in a way
  that README.md lists. That covers a denial, calling a story a lie, what could have happened, what I was
  accused of, what someone else did, accusing them of it, and what others say about me, wherever it comes
  in my answer. It also covers caring about the rhinos, raising money, part of a sentence that looks like
  a Yes, and a reply that leaves a supposition open. What I deny in such a way is never taken as said.
- A plain confession is still heard as one.
- Whether I type a short form that README.md lists under "Who a clause is about" or write it out, /compare
  and a friend who was there take me to have said the same things about myself and Gerald.
- No clause of mine is heard as a Yes or a No just because "someone" or "everyone" comes next.

### Comparing and complaining
- I can compare every article with all that I said, however many ifs, buts and denials I used.
- The ending agrees with /compare. Its count of twisted quotations is the number that have a Twisted
  verdict. Whenever it says that a friend believes something I never said, /compare has a Twisted verdict
  on that story in that friend's paper.
- A complaint is upheld exactly when /compare calls something in that article twisted.
- A correction gives each answer whole, and never withdraws something that I really said in that interview.

## Other rules
### Typing
- A command's name alone on a line, such as quit, is a command and not an answer. The end of the input
  ends the game, with exit code 0.
- The record turns typed quotation marks and apostrophes of any kind into `'`, square brackets into
  round ones, and control characters and runs of spaces into one space. Punctuation before the first
  word is dropped, and a line with no words is a silence.
- Marks around a word, as in `*not*`, are printed but make no difference to its meaning. Two hyphens
  are a dash, but one between letters makes a single word.
- An invitation is asked for again if it has a denial, a "but" or an "except" beside the name, as in
  "anyone but Gerald", or names no friend or several. An empty line means nobody.

### What a paper can cut
- A fragment is a clause, which may have lost its ifs, its denials or its ending, or have been given a
  name from earlier in the answer as its subject. Its ending is what follows its first ride, money or
  drink. The name is the latest "I", Gerald or charity, and goes only before a past or modal verb, or if
  it isn't "I", before "is", "has" or "does".
- A gap that swearing leaves in a fragment's middle counts as a cut in its score. A clause that's all
  swearing gives no fragment, and "damned" is never the verb that a name goes before.
- A "that" stays in its clause if punctuation or a joining word comes next, as in "I'd do that if I could".
  So does the "so" of "so that".
- A paper may cut the "would" of "would have" even where there's a denial, so "I would have never
  cheated" gives "I [...] have [...] cheated". With a cut between them, as in "I would [...] have
  cheated", the two words suppose nothing. It can't cut "could've" out whole, as it does "didn't", so the
  most that it can make of "I could've cheated" alone is a hint.
- Words left off either end of a quotation aren't marked, and the punctuation at its end or before a cut
  goes with them, even a question mark.

### What a paper prints
- A paper prefers a statement to a hint, and a hint to a denial. The Beacon has no use for denials. A
  story that it has already printed counts half. After that it prefers a fragment that gives no other
  paper a story, that has a subject, and that has no cut. In points, a statement is 20 times its story's
  weight, a hint 10 and a denial 8. Those three preferences add 4, 2 and 1, and a second fragment costs 18.
- In a quotation of two fragments, the second is read on from the first. A cut between them ends a
  clause, but not the sentence. Each is worth what it says there, so a paper doesn't join two to make a
  story that neither has. A second fragment adds nothing if the first has turned it into a repeat of the
  first's own story.
- A paper doesn't join "absolutely" or its like to a denial that it would only strengthen, or "I'm sure"
  to Gerald's name and a verb.
- A paper quotes the answer to its own question even if it can make nothing of it. It gives the question
  behind any quotation that has a short reply in it.
- A headline is always in the paper's own words.

### Yes and No
- "Absolutely" and its like are still a Yes before "no doubt", "no question" or two denials that cancel, as
  in "without a doubt".
- "I did as well as" is no Yes. A reply that's reported at the end of a comparison, as in "what I said I
  would", is only part of it if its verb is could, would or should.
- What's supposed needn't tell a story, so "I nearly fell, but I did it" is no Yes. That "but" has to come
  after the supposition, and in the sentence of the "did it". Any scandal counts as supposed of me.

### Denials and lists
- A second denial in a clause cancels the first if it's a word such as "deny", "refuse to" or "without", or
  the "not" of "I can't not go", unless it follows punctuation.
- "Couldn't be" is a denial, except before a comparison, as in "I couldn't be prouder".
- "I don't like Gerald" is a grudge, and so is "I never said that I like Gerald". But "I never told
  anyone that I like Gerald" and "No way I like Gerald" only deny the praise.
- A comma ends what's reported, unless a "that" or a quotation mark comes next. So does an "and" with
  no "that": "I never said that I cheated and took the bus" is heard as taking the bus.
- A dash, a colon or a "because" ends a list. Its things share the denial's subject and verb: "I never
  took the money or the train" denies the ride.

### What didn't happen, and what others say
- An "if" covers its sentence, as far as a "but".
- A list after "could have", "might have" or "accused of" is joined and ended as a denied one is. Other
  hedges, even "allegedly", end with their clause.
- "Couldve" and its like need no apostrophe.
- What others believe, suggest, saw or heard is only supposed, like what they say, and so is what they
  said "to me". Before such a verb, a word that the game doesn't know is taken for a name, unless it's an
  adverb such as "later". "Nobody says I cheated", after a clause about me, is a denial.

### Who a clause is about
- "He" means Gerald, unless another man has been mentioned since in the words being read.
- "That is", like "that's", begins a clause of its own, even after a comma or "I think". Straight after
  a noun it describes the noun, as in "a man that's cheated", unless it goes on to "lie" or "lying".
- "Its" isn't a short form where it plainly owns something, as in "I took its money". Nor is a short
  form that the words break off at, so a paper can't clip "It's" from "It's nonsense" as a Yes.
- Wherever a clause begins with Gran, Priya, Hope, Rex or Ivy and a verb, it's about them, as "Priya
  quit" is. Unless it has a "me" or a "my", what it does or feels is theirs. But any mention of Gran is
  still thanks, of the rhinos devotion, and of "that stupid giraffe" an insult.
- "Quite", "really" and the like can come inside "I'm sure" and "I know".
- The verb of "someone" and its like can come after a description, as in "someone in the street took it",
  and a word in -ing isn't one, apart from the likes of "saying". Even with a verb, they stay with an
  unfinished reply, such as "It was", "I had", "Not" or "Absolutely". "Yes", "No" and "I did" are finished.
  A paper judges that without the swearing, so "It bloody was someone called Bob" gives it no Yes.
- Their "who" can come after a comma or a description, and "whose", or a "that" before a verb, will do for
  it. A denial or a supposition reaches over it, as in "I never met anyone who hates Gerald".

### Exclamations and cries of lie
- An exclamation can still tell a story that needs no subject, as "Agony!" and "Thanks to the crowd!"
  do. A semicolon doesn't begin one: "I am no cheat; a hero" is about me.
- "What a lie" or "Liar" isn't about us however the sentence goes on, and nor is "What a lie about me!"
  or "Fake news!" "What a liar" and "what a fraud" are about me only if they end with "I am". A bare
  "and" doesn't begin a cry, so "I told a joke and a lie" confesses, as does "I won, lying to them all".
- To lie down, flat or there, or in, on or under something, isn't to tell a lie.

### The rhinos and the money
- "The rhinos mean nothing to me" tells no story, and doesn't deny devotion. After a comma or an "and", a
  harsh word is only what they're in or have if a noun follows, so "in danger and ugly" is contempt.
- "Fundraising" isn't a form of "raise", so "I took the fundraising money" confesses.

### Questions, verdicts and the appeal
- A reporter follows up a story that was printed, presses once on a denial or a hint, and otherwise
  moves to a fresh story. There's no follow-up that has been asked before, and no pressing on a story
  that has been asked twice. Neither is about a story that's already been printed as fact. The freshest
  story is one that hasn't been, and then the one that has been asked least.
- The Twisted verdicts on a quotation's other stories come after those on what the paper reported. They're
  in the order of /help, whoever was in the room, and each says what the answer's last word on that story was.
- If an answer says a thing and also denies it, /compare calls a report of either fair.
- Only the articles and their corrections move the appeal. A repeated story counts for little, and any
  day without a new scandal still costs something with The Snoop's readers.

### Complaints
- An unknown word is refused first, and then a complaint when I have none in hand. A complaint can name
  its one paper more than once. One that I don't use isn't carried over.
- A correction gives what was asked before each answer that it reprints. Its withdrawals come after them,
  in the order of /help, and can be of any paper's stories. There may be none.
- Its reader says "It changes nothing" if they have no words for what they gave up or learned.
- A correction undoes only the money that its own article moved. If The Beacon withdraws a scandal that
  The Snoop also ran that morning, The Snoop's readers give nothing back.
- A withdrawn story still counts as already printed, for later excerpts, money and questions. A story
  that's only in a reprinted answer doesn't, and moves no money.
- In deciding whether the headline's quotation was corrected, the same words quoted from another answer
  are another quotation.
- /papers shows a correction after its article, and /compare and /transcript don't show it. The ending
  counts the corrected quotations if there are any, and doesn't count reprinted answers as quotations.
  A complaint that's upheld on Thursday prints the ending again.
