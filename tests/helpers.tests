import smoother { Options, Prose, Smoother, expand_tags }

pub fn shown(prose: Prose) -> Text {
  prose.render(mark => "<{if mark.edge is :end { "/" } else { "" }}{mark.style.name}>")
}

// Pushes text that's written with tags, and returns what comes out at once.
pub fn say(edit filter: Smoother, typed: Str) -> Text {
  var out = Prose {}
  filter.push(expand_tags(typed), edit out)
  shown(out)
}

pub fn finish(edit filter: Smoother) -> Text {
  var out = Prose {}
  filter.finish(edit out)
  shown(out)
}

pub data Smoothed { prose: Prose, guesses: Int }

// Pushes each fragment, and then ends the passage.
fn in_fragments(edit filter: Smoother, fragments: [Text]) -> Smoothed {
  earlier_guesses = filter.guesses
  var prose = Prose {}
  for fragment in fragments { filter.push(fragment, edit prose) }
  filter.finish(edit prose)
  Smoothed { prose, guesses: filter.guesses - earlier_guesses }
}

// Smooths a whole passage, and checks that it comes out the same a character at a time.
pub fn passage(edit filter: Smoother, text: Str) -> Smoothed {
  whole = in_fragments(edit filter, [text])
  expect in_fragments(edit filter, text.char_list().map(char => "{char}")) == whole
  whole
}

// Returns the prose for a passage that's written with tags, and checks how many guesses it takes.
pub fn smooth(typed: Str, options: Options = Options {}, guesses: Int = 0) -> Text {
  var filter = Smoother.new(options)
  smoothed = passage(edit filter, expand_tags(typed))
  expect smoothed.guesses == guesses
  shown(smoothed.prose)
}
