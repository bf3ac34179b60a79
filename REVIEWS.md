# Reviews

## 2027-01-09, after the ticket on swearing
Four bugs, all in how an answer is heard. None breaks the rule on swearing, or a proved claim.

### What was tried
- About 350 answers by hand, on each rule of reading in README.md, with and without swearing, and
  swear words in marks, next to punctuation and joined to other words.
- 20,000 random weeks with swearing and guests. None crashed. Half had no commands, and printed no swear
  word. The other half had a complaint each morning, and their count of twisted quotations matched `/compare`.
- Three answers of a megabyte each (3 seconds), and 45 long repeated patterns (none was slow).
- Bad UTF-8, CRLF, a NUL, input cut short, and the game's output typed back in. Nothing went wrong.

### Bugs, worst first
To see one, give it as Sunday's third answer, after two empty lines, and type `/compare snoop`. The first
example of each was also given on Monday with Priya in the room. She believed the false story every time,
and `/complain snoop` was thrown out.

**1. "I never told X that..." is a confession for many an X.**
- Input: `I never told Ivy Grubb that I cheated`
- Right: Twisted, since it's a denial. README.md says that a denial covers what it reports, and lists
  "tell" and "admit" (NOTES.md, rule 7). With "Ivy" or "anyone" as the hearer, it is Twisted.
- Did: The Snoop prints "I cheated", and `/compare` says "Fair. You said that you are a cheat."
- Also Fair: `I never told reporters that I took the bus`, `I never told anybody I cheated`,
  `I never told The Daily Clash that I cheated` and `I never admitted on Sunday that I cheated`.

**2. Accusing Gerald is heard as my own confession.**
- Input: `I know Gerald cheated`
- Right: it says that Gerald broke the rules, and nothing against me, as `I think Gerald cheated` does.
  It's a plain sentence on one of the game's main stories, and no limit in README.md covers it.
- Did: The Snoop prints "The rhino let slip that it is a cheat", over "I know Gerald cheated". `/compare`
  says "Fair. You said that you are a cheat." The Daily Clash finds no story.
- Also held against me: `I'm sure Gerald cheated`, `I bet Gerald took the bus`,
  `I ran, that giraffe took the bus` and `I ran, bloody Gerald took the bus`.
- `I think bloody Gerald cheated` goes wrong the other way too. The Daily Clash rightly reports the
  accusation, and `/compare` says "Twisted. In full, you never said that Gerald broke the rules."
- The same happens with Priya, in `I think Priya took the bus` and `I ran, then Priya took the bus`.
  NOTES.md says that a clause is about her wherever it begins with her name and a verb.

**3. Raising money is heard as stealing it.**
- Input: `I raised a lot of money on Sunday`, or `I raised money by running`
- Right: no theft. README.md warns of a word that's only mentioned, but this says outright what was done
  with the money, and it's what the player is there to do.
- Did: The Snoop runs HORN IN THE TILL over the whole sentence, and `/compare` says "Fair. You said that
  you dipped into the donations."

**4. Some cries of lie turn a denial into a confession.**
- Input: `I never cheated. Damned lying reporters!`
- Right: Twisted, as it is with "Bloody lying reporters!" Calling a story a lie with an exclamation never
  turns my denial into a confession (NOTES.md, rule 11).
- Did: The Snoop prints "I [...] cheated", and `/compare` says "Fair. You said that you are a cheat."
- Also Fair, after the same denial: `Damned fake news!` and `Wicked lying rag!`

### Gaps for the owner to decide
README.md or NOTES.md allows each of these. All were seen.
- **A correction swears in Gran's paper.** Give `Gerald is not my fucking friend` as the first answer, and
  then `/complain beacon`. The Beacon prints all of it. This is an open question in NOTES.md.
- **A swear word that's joined to something is printed,** as in `For fuck's sake`, `I took the bus(shit)`
  and `Damn/blast`. The first is an everyday oath.
- **Swearing spoils a short reply or a denial.** `No bloody way I cheated` is a Fair confession, and
  `No fucking way` is quoted as "way". The Snoop reports `Fuck no` as a denial, and `/compare` calls that twisted.
- **What's left without the swearing can say something new.** `It was shit` is printed as "It was", and
  reported as a Yes. `I ran, lying shit` is reported as a confession. `/compare` calls both twisted.
- **Or it can be a scrap.** `Damn it.` is quoted as "it", and `Damn or bugger` as "or".
  `Gerald is a (bloody fool)` is quoted as "Gerald is a [...] fool)".
- **Innocent answers are Fair confessions,** so a complaint can't put them right:
  - `I hate cheats` and `I ran past the pub`, where a word is only mentioned
  - `I ran every step, I did`, which is a Yes to the bus
  - `The Snoop said this morning that I cheated`, `They told me I cheated` and `I ran, Bob says I cheated`
  - `The idea that I cheated is nonsense` and `It's a lie, that I cheated`
  - `I could easily have cheated` and `I ran, Bob took the bus`
