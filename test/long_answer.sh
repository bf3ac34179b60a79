#!/bin/sh
# Answers have no limit on their length. This plays a day of three huge ones, each of about 1 MB.
set -eu

repeat() { awk -v n="$1" -v text="$2" 'BEGIN { for (i = 0; i < n; i++) printf "%s", text }'; }

{
  repeat 16000 "if Gerald is slow I never gave up, but I did not say he cheated. "; echo
  repeat 150000 "no not "; echo "cheat"
  repeat 50000 "I deny that he said "; echo "I took the bus"
  echo /compare
  echo gran
} > answers

"$PROGRAM" < answers > out
grep -qF '"I took the bus"' out
grep -qF 'INTERVIEW 2 OF 4' out

# Here are a long list, and a great many different pairs of fragments that don't read through.
numbered() { awk -v n="$1" -v text="$2" 'BEGIN { for (i = 0; i < n; i++) printf text, i }'; }

{
  printf "I helped a boy"; repeat 200000 " x"; numbered 25000 ". He was very brave %d"; echo
  numbered 20000 "I can beat Gerald or marshal %d? "; numbered 20000 "He was rude %d times. "; echo
  printf "I am not a cheat"; repeat 50000 ", a liar and a thief"; echo
  echo /compare 1 snoop
} > answers

"$PROGRAM" < answers > out
grep -qF 'Twisted. In full, you denied that you are a cheat.' out

# Here are a great many short forms, and an exclamation that never finds its verb.
{
  repeat 16000 "I never gave up. That's a lie, its stupid and youre a liar. "; echo
  repeat 150000 "its "; repeat 30000 "a bus that is "; echo
  printf "I'm not a cheat. "; repeat 30000 "What a lie, a thief and a cheat, "; echo
  echo /compare 1 snoop
} > answers

"$PROGRAM" < answers > out
grep -qF 'Twisted. In full, you denied that you are a cheat.' out

# Here are a report that never ends, a great many denials, and a great many cries of liar.
{
  printf "I never told you I ran"; repeat 40000 " or that I ran"; echo
  repeat 60000 "never not once "; echo
  printf "I never cheated or ran"; repeat 30000 " or a nap or ran a race liar"; echo
  echo /compare 1 snoop
} > answers

"$PROGRAM" < answers > out
grep -qF 'Twisted. In full, you denied that you are a cheat.' out

# Here are a great many suppositions, a supposed list, and a great many deeds of other people.
{
  repeat 14000 "I could have spent the money on beer, but I'd have quit, and I should've. "; echo
  printf "I was accused of cheating"; repeat 35000 ", a gin and taking the bus"; echo
  printf "I ran"; repeat 25000 ", Priya took the bus to the pub, Rex quit"; echo
  echo /compare 1 snoop
} > answers

"$PROGRAM" < answers > out
grep -qF 'Twisted. In full, you never said that you rode part of the way.' out
grep -qF 'Twisted. It has you saying that you ran on more than water,' out

# Here are three huge answers that are all twisted, and so are all reprinted whole.
{
  repeat 55000 "I never gave up. "; echo "The first ends here!"
  repeat 45000 "I never had a beer. "; echo "The second ends here?"
  repeat 45000 "I never took the bus. "; echo "The third ends here."
} > said

{ cat said; echo /complain snoop; echo nobody; echo; echo; } > answers
"$PROGRAM" < answers > out
grep -qF 'We withdraw the claim that it rode part of the way.' out
grep -qF 'We have had to print a correction' out

sed 's/.*/"&"/' said | tr -d ' \n' > expected
sed -n '/A CORRECTION/,/We withdraw/p' out | grep '^      ' | tr -d ' \n' > reprinted
cmp expected reprinted

# Here are a great many smears, other people and joining words, and some that never find a verb.
{
  repeat 12000 "I ran so Bob says I quit, and I am sad that you call me a liar even if I ran. "; echo
  printf "I met"; repeat 20000 " someone in the street who"; repeat 50000 " the people x"; echo
  printf "The hill"; repeat 30000 " and Bob says x"; repeat 30000 " that x, so x"
  echo ". They say I took the bus"
  echo /compare 1 snoop
} > answers

"$PROGRAM" < answers > out
grep -qF 'Twisted. In full, you only supposed that you rode part of the' out

# Here are an answer that's all swearing, one that's full of it, and a great many unfinished replies.
{
  repeat 50000 "Damn and *bugger!* "; echo
  printf "Gerald is a"; repeat 140000 " bloody"; echo " fool"
  repeat 25000 "Shit, it bloody was someone called Bob. "; echo "I never took the damned bus"
} > answers

"$PROGRAM" < answers > out
grep -qF 'the rhino said nothing that we can' out
grep -qF '"Gerald is a [...] fool"' out
grep -qF '"I [...] took the [...] bus"' out
if grep -qiE 'damn|bugger|bloody|shit' out; then exit 1; fi

# Here are a great many honest answers that look like confessions, and long runs inside some.
{
  printf "The rhinos are in"; repeat 60000 " terrible, awful"; echo " danger"
  repeat 12000 "I know bloody Gerald cheated, then Priya took part to raise money, as I would. "; echo
  repeat 60000 "Indeed, "; printf "I'm"; repeat 40000 " really"; printf " sure I did not"
  repeat 20000 ", however"; echo ". You say I cheated. Well, you would."
  echo /compare 1
} > answers

"$PROGRAM" < answers > out
grep -qF 'Fair. You said that you did it all for the rhinos.' out
grep -qF 'Fair. You said that Gerald broke the rules.' out
grep -qF 'Twisted. In full, you denied that you rode part of the way.' out
if sed -n '/SAID AND PRINTED/,$p' out | sed -n '/--- THE SNOOP/,$p' | grep -qF 'Fair.'; then exit 1; fi
