# Notes

## Rules that must always hold
1. Everything inside quotation marks is something I really said, in the order I said it.
2. Wherever words were taken out of the middle of a quotation, I can see a cut mark.
3. A paper prints the available excerpt that best suits its angle.
4. Nobody reacts to something that they neither read nor heard in person.
5. The next day's questions follow from what was printed.
6. I can compare every article with all that I said, however many ifs, buts and denials I used.
7. When I deny something in a way that README.md lists, neither /compare nor a friend who was there
   takes it that I said it.
8. A paper reports, and a friend who stayed away believes, only what the quotations say, read through
   as they were printed.
9. Whether I type a short form that README.md lists under "Who a clause is about" or write it out,
   /compare and a friend who was there take me to have said the same things about myself and Gerald.
10. A quotation has my words as I typed them, and a short form is never split or written out.
11. Calling a story a lie, with a short form or an exclamation, never turns my denial into a confession.
12. Whenever the ending says that a friend believes something I never said, /compare has a Twisted
    verdict on that story in that friend's paper.
13. The ending's count of twisted quotations is the number that have a Twisted verdict in /compare.
14. When I only say, in a way that README.md lists, what could have happened, what someone else did or
    what I was accused of, neither /compare nor a friend who was there takes it that I did it.
15. A correction gives each answer whole, and never withdraws something that I really said in that
    interview.
16. A complaint is upheld exactly when /compare calls something in that article twisted.
17. Only that paper's own reporter and readers react to a correction, and only to what it prints.
18. When I only repeat what somebody else says about me, in a way that README.md lists, neither /compare
    nor a friend who was there takes it as my confession, wherever it comes in my answer.
19. No clause of mine is heard as a Yes or a No just because "someone" or "everyone" comes next.
20. No article quotes me using one of the swear words that README.md lists.
21. The rule on swearing changes nothing that's printed in a game in which I don't swear.
22. Neither /compare nor a friend who was there hears a confession in an honest answer of these five kinds,
    given in a way that README.md lists: part of a sentence that looks like a Yes, caring about the
    rhinos, raising money, accusing someone else, and a reply that leaves a supposition open.
23. A plain confession is still heard as one.

## Other rules
- An excerpt comes from one answer, and is one fragment or two. A fragment is a clause, which may have
  lost its ifs, its denials or its ending, or have been given a name from earlier in the answer as its
  subject. Its ending is what follows its first ride, money or drink. The name is the latest "I", Gerald
  or charity, and goes only before a past or modal verb, or if it isn't "I", before "is", "has" or "does".
- A fragment loses its swearing before it's read or scored, so a gap in its middle counts as a cut. A
  clause that's all swearing gives no fragment, and "damned" is never the verb that a name goes before.
- A "that" stays in its clause if punctuation or a joining word comes next, as in "I'd do that if I could".
  So does the "so" of "so that".
- The order holds for a whole article. Quotations appear in the order of the answers, so a headline is
  always in the paper's own words.
- The cut mark is `[...]`. Words left off either end of a quotation aren't marked, and the punctuation
  at its end or before a cut goes with them, even a question mark.
- The record turns typed quotation marks and apostrophes of any kind into `'`, square brackets into
  round ones, and control characters and runs of spaces into one space. Punctuation before the first
  word is dropped, and a line with no words is a silence.
- Marks around a word, as in `*not*`, are printed but make no difference to its meaning. Two hyphens
  are a dash, but one between letters makes a single word.
- A paper prefers a statement to a hint, and a hint to a denial. The Beacon has no use for denials. A
  story that it has already printed counts half. After that it prefers a fragment that gives no other
  paper a story, that has a subject, and that has no cut. In points, a statement is 20 times its story's
  weight, a hint 10 and a denial 8. Those three preferences add 4, 2 and 1, and a second fragment costs 18.
- In a quotation of two fragments, the second is read on from the first. A cut between them ends a
  clause, but not the sentence. Each is worth what it says there, and never more than it's worth alone,
  so a paper doesn't join two to make a story that neither has. A second fragment adds nothing if the
  first has turned it into a repeat of the first's own story.
- A paper quotes the answer to its own question even if it can make nothing of it, unless its clauses are
  all swearing. It gives the question behind any quotation that has a short reply in it.
- A short reply, such as Yes or I did not, answers the question that was asked. "He" means Gerald,
  unless another man has been mentioned since in the words being read.
- "Absolutely" and its like are still a Yes before "no doubt", "no question" or two denials that cancel, as
  in "without a doubt". A paper doesn't join one to a denial that it would only strengthen, or "I'm sure"
  to Gerald's name and a verb. "Quite", "really" and the like can come inside "I'm sure" and "I know".
- "I did as well as" is no Yes. A reply that's reported at the end of a comparison, as in "what I said I
  would", is only part of it if its verb is could, would or should.
- What's supposed needn't tell a story, so "I nearly fell, but I did it" is no Yes. That "but" has to come
  after the supposition, and in the sentence of the "did it". Any scandal counts as supposed of me.
- "The rhinos mean nothing to me" tells no story, and doesn't deny devotion. After a comma or an "and", a
  harsh word is only what they're in or have if a noun follows, so "in danger and ugly" is contempt.
- "Fundraising" isn't a form of "raise", so "I took the fundraising money" confesses.
- "That is", like "that's", begins a clause of its own, even after a comma or "I think". Straight after
  a noun it describes the noun, as in "a man that's cheated", unless it goes on to "lie" or "lying".
- "Its" isn't a short form where it plainly owns something, as in "I took its money". Nor is a short
  form that the words break off at, so a paper can't clip "It's" from "It's nonsense" as a Yes.
- The verb of "someone" and its like can come after a description, as in "someone in the street took it",
  and a word in -ing isn't one, apart from the likes of "saying". Even with a verb, they stay with an
  unfinished reply, such as "It was", "I had", "Not" or "Absolutely". "Yes", "No" and "I did" are finished.
  A paper judges that without the swearing, so "It bloody was someone called Bob" gives it no Yes.
- Their "who" can come after a comma or a description, and "whose", or a "that" before a verb, will do for
  it. A denial or a supposition reaches over it, as in "I never met anyone who hates Gerald".
- An exclamation can still tell a story that needs no subject, as "Agony!" and "Thanks to the crowd!"
  do. A semicolon doesn't begin one: "I am no cheat; a hero" is about me.
- "What a lie" or "Liar" isn't about us however the sentence goes on, and nor is "What a lie about me!"
  or "Fake news!" "What a liar" and "what a fraud" are about me only if they end with "I am". A bare
  "and" doesn't begin a cry, so "I told a joke and a lie" confesses, as does "I won, lying to them all".
- Wherever a clause begins with Gran, Priya, Hope, Rex or Ivy and a verb, it's about them, as "Priya
  quit" is. Unless it has a "me" or a "my", what it does or feels is theirs. But any mention of Gran is
  still thanks, of the rhinos devotion, and of "that stupid giraffe" an insult.
- A second denial in a clause only says it again, unless it's a word such as "deny", "refuse to" or
  "without", or the "not" of "I can't not go". Those cancel the first, unless they follow punctuation.
- "I don't like Gerald" is a grudge, and so is "I never said that I like Gerald". But "I never told
  anyone that I like Gerald" and "No way I like Gerald" only deny the praise.
- A comma ends what's reported, unless a "that" or a quotation mark comes next. So does an "and" with
  no "that": "I never said that I cheated and took the bus" is heard as taking the bus.
- What others believe, suggest, saw or heard is only supposed, like what they say, and so is what they
  said "to me". Before such a verb, a word that the game doesn't know is taken for a name, unless it's an
  adverb such as "later". "Nobody says I cheated", after a clause about me, is a denial.
- An "if" covers its sentence, as far as a "but".
- A list is only joined by commas, "or" and "and", so a dash, a colon or a "because" ends it too. Its
  things share the denial's subject and verb: "I never took the money or the train" denies the ride.
- What's supposed by "could have", "might have" or "accused of" takes a list in the same way, and its
  items can also be deeds such as "taking the bus". Other hedges, even "allegedly", end with their clause.
  A past verb after an "and" is said: "I could have taken the bus and had a beer" confesses to the beer.
- A paper can't cut "could've" out whole, as it does "didn't". So the most that it can make of "I
  could've cheated" alone is a hint.
- Rule 9 doesn't cover "might've". "I might've never cheated" denies it, and "I might have never
  cheated" only supposes.
- To lie down, flat or there, or in, on or under something, isn't to tell a lie.
- A paper may cut the "would" of "would have" even where there's a denial, so "I would have never
  cheated" gives "I [...] have [...] cheated". With a cut between them, as in "I would [...] have
  cheated", the two words suppose nothing. "Couldve" and its like need no apostrophe.
- "Couldn't be" is a denial, except before a comparison, as in "I couldn't be prouder".
- A reporter follows up a story that was printed, presses once on a denial or a hint, and otherwise
  moves to a fresh story. There's no follow-up that has been asked before, and no pressing on a story
  that has been asked twice. Neither is about a story that's already been printed as fact. The freshest
  story is one that hasn't been, and then the one that has been asked least.
- After its verdicts on what a paper reported, /compare adds a Twisted one for each other story, of any
  paper, that the quotation states and its whole answer doesn't. They're in the order of /help, whoever
  was in the room, and each says what the answer's last word on that story was.
- If an answer says a thing and also denies it, /compare calls a report of either fair, and a friend in
  the room believes it.
- An invitation is asked for again if it has a denial, a "but" or an "except" beside the name, as in
  "anyone but Gerald", or names no friend or several. An empty line means nobody.
- A friend gives up a belief only on hearing it denied in person, or on reading it withdrawn. Friends
  don't talk to each other.
- Only the articles and their corrections move the appeal. A repeated story counts for little, and any
  day without a new scandal still costs something with The Snoop's readers.
- A refused complaint changes nothing. An unknown word is refused first, and then a complaint when I
  have none in hand. After that it has to name just one paper, however often, and no interview but the
  latest. A complaint that I don't use isn't carried over.
- A correction reprints the answer behind each twisted quotation, in order, with what was asked. Then it
  withdraws each story, of any paper, that the article's quotations state and no answer of that
  interview does, in the order of /help. There may be none.
- Its reader keeps a withdrawn story that they believed just before that morning's papers. They say "It
  changes nothing" if they have no words for what they gave up or learned.
- A correction undoes only the money that its own article moved. If The Beacon withdraws a scandal that
  The Snoop also ran that morning, The Snoop's readers give nothing back.
- A correction undoes half the amount of each withdrawn story that its article ran as new. A withdrawn
  story still counts as already printed, for later excerpts, money and questions. A story that's only
  in a reprinted answer doesn't, and moves no money.
- If the headline's own quotation was corrected, the reporter doesn't read it back, and asks about the
  freshest story. The same words quoted from another answer are another quotation.
- /papers shows a correction after its article, and /compare and /transcript don't show it. The ending
  counts the corrected quotations if there are any, and doesn't count reprinted answers as quotations.
  A complaint that's upheld on Thursday prints the ending again.
- A command's name alone on a line, such as quit, is a command and not an answer. The end of the input
  ends the game, with exit code 0.
