import ./helpers { coverage, interview }

fn responses(first: Str, second: Str, third: Str, old_news: [Story]) -> List<Int> {
  coverage(interview(first, second, third)).map(written => response(written, old_news))
}

test "heroes and feuds raise money, and scandals lose it" {
  expect responses("It hurt but I ran for the rhinos", "Yes", "Yes", []) == [700, 150, -500]
}

test "old news is worth little" {
  expect responses("It hurt", "Yes", "Yes", [:courage, :challenge, :ride]) == [50, 50, -150]
}

test "a flat denial costs less than a hint or a silence" {
  expect responses("", "", "No", []) == [0, 0, -50]
  expect responses("", "", each("", "Maybe"), []) == [0, 0, -100]
}

test "the worst possible week can't take back more than was pledged" {
  scandals = Story.all.filter(story => story.paper == :snoop).sum(story => Int(story.weight))
  expect scandals * 100 + 3 * 150 <= pledged
}

test "every story's amount halves to a whole pound" {
  story = each(Story.all)
  expect worth(story, story.paper) % 2 == 0
}
