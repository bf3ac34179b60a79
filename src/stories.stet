// The three papers, and the stories that each of them already wants.

pub table Paper | title: Str        | reporter: Str {
  beacon        | "The Beacon"      | "Hope Lovell"
  clash         | "The Daily Clash" | "Rex Barker"
  snoop         | "The Snoop"       | "Ivy Grubb"
}

pub type Weight = Int where 3 <= it <= 5

// The weight is how much the paper wants the story. The gist can follow "that" or "whether".
pub table Story | paper: Paper | weight: Weight | gist: Str {
  courage       | :beacon      | 3              | "it ran through agony"
  devotion      | :beacon      | 4              | "it did it all for the rhinos"
  rescue        | :beacon      | 5              | "it went to another runner's aid"
  glory         | :beacon      | 3              | "it is a hero"
  gratitude     | :beacon      | 3              | "it owes everything to its supporters"
  praise        | :beacon      | 4              | "it thinks the world of Gerald"
  encore        | :beacon      | 4              | "it will run again"
  challenge     | :clash       | 3              | "it has a score to settle with Gerald"
  insult        | :clash       | 4              | "it thinks Gerald a fool"
  grudge        | :clash       | 4              | "it cannot stand Gerald"
  scuffle       | :clash       | 5              | "it came to blows with Gerald"
  accusation    | :clash       | 5              | "Gerald broke the rules"
  ride          | :snoop       | 5              | "it rode part of the way"
  theft         | :snoop       | 5              | "it dipped into the donations"
  doping        | :snoop       | 3              | "it ran on more than water"
  quitting      | :snoop       | 3              | "it gave up along the way"
  fraud         | :snoop       | 4              | "it is a cheat"
  contempt      | :snoop       | 4              | "it has no time for the charity"
}

// The gist, as it would be put to the player.
pub table to_your_face(story: Story) -> Str {
  :courage    => "you ran through agony"
  :devotion   => "you did it all for the rhinos"
  :rescue     => "you went to another runner's aid"
  :glory      => "you are a hero"
  :gratitude  => "you owe everything to your supporters"
  :praise     => "you think the world of Gerald"
  :encore     => "you will run again"
  :challenge  => "you have a score to settle with Gerald"
  :insult     => "you think Gerald a fool"
  :grudge     => "you cannot stand Gerald"
  :scuffle    => "you came to blows with Gerald"
  :accusation => "Gerald broke the rules"
  :ride       => "you rode part of the way"
  :theft      => "you dipped into the donations"
  :doping     => "you ran on more than water"
  :quitting   => "you gave up along the way"
  :fraud      => "you are a cheat"
  :contempt   => "you have no time for the charity"
}

pub type Stance = stated | denied | supposed

// One thing that some words say.
pub data Remark { story: Story, stance: Stance }

pub fn states(remarks: [Remark], story: Story) -> Bool {
  remarks.has(Remark { story, stance: :stated })
}
