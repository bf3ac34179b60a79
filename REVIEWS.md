# Reviews

## 2027-01-09, after the ticket on swearing
Four bugs, all in how an answer is heard. None breaks the rule on swearing, or a proved claim.

### What was tried
- About 350 answers by hand, on each rule of reading in README.md, with and without swearing, and
  swear words in marks, next to punctuation and joined to other words.
- 20,000 random weeks with swearing and guests. None crashed. Half had no commands, and printed no swear
  word. The other half had a complaint each morning, and their count of twisted quotations matched `/compare`.
- Three answers of a megabyte each (3 seconds), and 45 long repeated patterns (none was slow).
- Bad UTF-8, CRLF, a NUL, input cut short, and the game's output typed back in. Nothing went wrong.

### Bugs, worst first
To see one, give it as Sunday's third answer, after two empty lines, and type `/compare snoop`. The first
example of each was also given on Monday with Priya in the room. She believed the false story every time,
and `/complain snoop` was thrown out.

**1. "I never told X that..." is a confession for many an X.**
- Input: `I never told Ivy Grubb that I cheated`
- Right: Twisted, since it's a denial. README.md says that a denial covers what it reports, and lists
  "tell" and "admit" (NOTES.md, rule 7). With "Ivy" or "anyone" as the hearer, it is Twisted.
- Did: The Snoop prints "I cheated", and `/compare` says "Fair. You said that you are a cheat."
- Also Fair: `I never told reporters that I took the bus`, `I never told anybody I cheated`,
  `I never told The Daily Clash that I cheated` and `I never admitted on Sunday that I cheated`.

**2. Accusing Gerald is heard as my own confession.**
- Input: `I know Gerald cheated`
- Right: it says that Gerald broke the rules, and nothing against me, as `I think Gerald cheated` does.
  It's a plain sentence on one of the game's main stories, and no limit in README.md covers it.
- Did: The Snoop prints "The rhino let slip that it is a cheat", over "I know Gerald cheated". `/compare`
  says "Fair. You said that you are a cheat." The Daily Clash finds no story.
- Also held against me: `I'm sure Gerald cheated`, `I bet Gerald took the bus`,
  `I ran, that giraffe took the bus` and `I ran, bloody Gerald took the bus`.
- `I think bloody Gerald cheated` goes wrong the other way too. The Daily Clash rightly reports the
  accusation, and `/compare` says "Twisted. In full, you never said that Gerald broke the rules."
- The same happens with Priya, in `I think Priya took the bus` and `I ran, then Priya took the bus`.
  NOTES.md says that a clause is about her wherever it begins with her name and a verb.

**3. Raising money is heard as stealing it.**
- Input: `I raised a lot of money on Sunday`, or `I raised money by running`
- Right: no theft. README.md warns of a word that's only mentioned, but this says outright what was done
  with the money, and it's what the player is there to do.
- Did: The Snoop runs HORN IN THE TILL over the whole sentence, and `/compare` says "Fair. You said that
  you dipped into the donations."

**4. Some cries of lie turn a denial into a confession.**
- Input: `I never cheated. Damned lying reporters!`
- Right: Twisted, as it is with "Bloody lying reporters!" Calling a story a lie with an exclamation never
  turns my denial into a confession (NOTES.md, rule 11).
- Did: The Snoop prints "I [...] cheated", and `/compare` says "Fair. You said that you are a cheat."
- Also Fair, after the same denial: `Damned fake news!` and `Wicked lying rag!`

### Gaps for the owner to decide
README.md or NOTES.md allows each of these. All were seen.
- **A correction swears in Gran's paper.** Give `Gerald is not my fucking friend` as the first answer, and
  then `/complain beacon`. The Beacon prints all of it. This is an open question in NOTES.md.
- **A swear word that's joined to something is printed,** as in `For fuck's sake`, `I took the bus(shit)`
  and `Damn/blast`. The first is an everyday oath.
- **Swearing spoils a short reply or a denial.** `No bloody way I cheated` is a Fair confession, and
  `No fucking way` is quoted as "way". The Snoop reports `Fuck no` as a denial, and `/compare` calls that twisted.
- **What's left without the swearing can say something new.** `It was shit` is printed as "It was", and
  reported as a Yes. `I ran, lying shit` is reported as a confession. `/compare` calls both twisted.
- **Or it can be a scrap.** `Damn it.` is quoted as "it", and `Damn or bugger` as "or".
  `Gerald is a (bloody fool)` is quoted as "Gerald is a [...] fool)".
- **Innocent answers are Fair confessions,** so a complaint can't put them right:
  - `I hate cheats` and `I ran past the pub`, where a word is only mentioned
  - `I ran every step, I did`, which is a Yes to the bus
  - `The Snoop said this morning that I cheated`, `They told me I cheated` and `I ran, Bob says I cheated`
  - `The idea that I cheated is nonsense` and `It's a lie, that I cheated`
  - `I could easily have cheated` and `I ran, Bob took the bus`

## 2027-01-09, a second look
Six more bugs, again all in how an answer is heard. None breaks a proved claim. The program hasn't changed
since the review above, so its four bugs still stand.

### What was tried
- About 350 answers by hand, where the first review didn't look: the stories of The Beacon and The Daily
  Clash, a Yes or a No beside another clause, and the reporters' and `/help`'s own words given back.
  About 30 were followed through with a guest, the appeal and a complaint.
- 3,000 random weeks with guests and repeated complaints. The appeal always added up, and no line was too
  wide. Each was played again with a command before every line, and the friends and the ending were the same.
- 34 invitations, 26 odd commands, playing a line at a time through a pipe and a terminal, and input that
  can't be read. These showed only the gaps below.

### Bugs, worst first
To see one, give it as Sunday's third answer, after two empty lines, and type `/compare`, unless it says
otherwise. The first example of each was also tried on Monday, with the friend concerned in the room.

**1. Loving the rhinos is heard as contempt for the charity.**
- Input: `The rhinos mean everything to me`
- Right: devotion, as `The charity means everything to me` is. It's a plain answer to Hope's "Was it all
  for the rhinos?"
- Did: The Snoop runs LET THEM GO EXTINCT over the whole sentence, and the appeal loses £400. `/compare` says
  "Fair. You said that you have no time for the charity." Priya believes it even from the room, a complaint
  is thrown out, and The Beacon finds no story.
- Also Fair contempt: `The rhinos are in terrible danger`, `I hate what poachers do to rhinos`,
  `I don't like seeing rhinos killed` and `I love nothing more than rhinos`.

**2. A firm denial is heard as a Yes.**
- Input: `I'm sure I never took the bus`
- Right: Twisted, as it is for `I am sure that I never took the bus`. It's a "never" over the rest of its
  clause (NOTES.md, rule 7).
- Did: The Snoop prints "I'm sure I [...] took the bus", and `/compare` says "Fair. You said that you rode
  part of the way." Asked about the money, `I'm sure I didn't` has Priya believe in the theft from the room,
  and a complaint is thrown out.
- Also Fair: `Indeed I did not`, `Absolutely, categorically not` and `I did not, however, take the bus`.

**3. What I nearly did, or was said to do, becomes a confession if a few short words follow.**
- Input: `I nearly gave up, but I did it`, as Sunday's first answer
- Right: Twisted, as it is for `I nearly gave up`. It says that I finished. README.md warns that a tag can
  be a Yes "to whatever was asked", but nobody had asked about giving up.
- Did: The Snoop prints "I [...] gave up", and `/compare` says "Fair. You said that you gave up along the
  way." Priya believes it from the room, and a complaint is thrown out.
- Also Fair, as the third answer, against rules 18 and 14: `You say I took the bus. Well, you would.`,
  `Gerald says I took the bus. Of course he does.` and `I could have taken the bus. I really could.`

**4. A Yes or a No isn't heard after a clause that tells another story.**
- Input: `I was tired. Yes, I did.`, and then `/complain snoop`
- Right: Fair, and the complaint is thrown out, as `Yes, I did. I was tired.` is Fair. NOTES.md says that a
  short reply answers the question that was asked, and that a correction never withdraws what I really
  said (rule 15).
- Did: `/compare` says "Twisted. In full, you never said that you rode part of the way." The Snoop reprints
  the confession, withdraws the ride under it, and £250 comes back. Priya says "So it isn't true".
- A No is lost too. For `It hurt, but no` and `Thanks for asking. No.`, `/compare` says that I "never denied" it.

**5. Kind words about Gerald are heard as a feud.**
- Input: `I couldn't ask for a better friend than Gerald`
- Right: praise, or at least no grudge. `Gerald couldn't be a better friend` is praise.
- Did: The Daily Clash runs IT'S WAR ON THE SAVANNAH over the whole sentence, and `/compare` says "Fair. You
  said that you cannot stand Gerald." Gerald believes it from the room, and a complaint is thrown out.
- Also a Fair grudge: `Gerald isn't just a friend, he's a hero`, `I can't run like Gerald` and
  `Gerald doesn't like the heat`. `Gerald was in terrible pain` is a Fair "you think Gerald a fool".

**6. What Gerald and I did together is held against only one of us.**
- Input: `Gerald and I took the bus`
- Right: it confesses to the ride, as well as accusing him. README.md has `Neither Gerald nor I cheated`
  deny it of both.
- Did: only The Daily Clash has a story. The Snoop finds none, and Priya in the room says "Nothing we can't
  survive." `Me and Gerald took the bus` is only my ride, and The Daily Clash finds nothing.

### More gaps for the owner to decide
README.md or NOTES.md allows each of these. All were seen.
- **Ten of the 18 stories in `/help` aren't heard when they're said in its words,** such as `I cannot stand
  Gerald`, `Gerald broke the rules` and `I dipped into the donations`. So a correction can reprint
  `I cannot stand Gerald, but I do not hate him`, and then "withdraw the claim that it cannot stand Gerald".
  `I will run with him next year` is no answer to "Will you run with him next year?"
- **An emphatic "never" or "cannot" is a denial.** `I have never been in so much pain` denies the agony.
  `I cannot wait to run again` denies running again, though with "can't" it promises to.
- **More innocent answers are Fair confessions:** `I ran instead of taking the bus`,
  `There is no evidence that I took the bus`, `I was cheated` and `I caught Gerald cheating`.
- **Ruling a friend out can invite them,** with no way back. `Leave Gerald at home`, `Anyone bar Gerald` and
  `Keep Gerald away` all give him the chair.
- **`Quit` as a whole answer ends the game** at once, with no word, and the week is lost.
- **A withdrawn story stays old news.** After a correction withdraws the ride, really confessing to it costs
  £150 and not £500, under THE RHINO SAYS IT AGAIN.
