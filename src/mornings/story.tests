import ./animal_stories
import ./money_stories
import ./people
import ./proofreader { belongings, fixed_words, pronouns, slips }

const stories = animal_stories.all + money_stories.all

fn lines_of(story: Story) -> List<Text> {
  [story.purpose, story.hint, story.reason, story.outcome]
    + [story.rumour, story.regret].filter_map(line => line)
}

test "each kind of need has at least three stories, with lines of their own" {
  for count in Count.all { expect stories.count(story => story.count == count) >= 3 }

  lines = stories.flat_map(story => lines_of(story))
  expect Set.of(lines).size == lines.size
}

test "no story names a number, an animal, a lorry or a pronoun of its own" {
  for story in stories {
    for line in lines_of(story) { expect slips(line, "{belongings} {pronouns}") == [] }
  }
}

const deeds = """
  sale sold sell bought buy price loan lent lend borrowed lift ride rode drove driven wheels
  guarantee guaranteed vouched broker purse
  """

// Rule 13.
test "no outcome says how its need was met" {
  for story in stories { expect slips(story.outcome, deeds) == [] }
}

test "a story's hint and rumour show its cue, which no other story has anywhere" {
  for story in stories {
    for line in [story.hint, story.rumour else story.hint] {
      expect line.count("[") == 1 and line.contains("[{story.cues[0]}]")
    }

    for other in stories {
      words = lines_of(other).flat_map(line => fixed_words(line))
      expect other == story or not story.cues.any(cue => words.has(cue) or other.cues.has(cue))
    }
  }
}

test "a story is told with its need's figures, and its teller's name" {
  need = Need { count: :milk, at_least: 4, first: 0, last: 29 }
  concern = stories[0].concern(people.all[0], need, is_private: false)
  expect stories[0].fits(need) and not stories[0].fits(Need { ..need, last: 90 })
  expect concern.reason.contains("4 litres a day, from today through day 29.")
  expect concern.outcome.contains("Khadra says that she never doubted it")
}
