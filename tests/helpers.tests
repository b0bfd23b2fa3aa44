import smoother { Options, Prose, Smoother, expand_tags }

pub fn shown(prose: Prose) -> Text {
  prose.render(mark => "<{if mark.edge is :end { "/" } else { "" }}{mark.style.name}>")
}

// Pushes text that's written with tags, and returns what comes out at once.
pub fn say(edit filter: Smoother, typed: Str) -> Text {
  var out = Prose {}
  filter.push(expand_tags(typed), edit out)
  shown(out)
}

pub fn finish(edit filter: Smoother) -> Text {
  var out = Prose {}
  filter.finish(edit out)
  shown(out)
}

// Smooths a whole passage, and checks that it comes out the same a character at a time.
pub fn passage(edit filter: Smoother, text: Str) -> Prose {
  var whole = Prose {}, pieces = Prose {}
  filter.push(text, edit whole)
  filter.finish(edit whole)
  for char in text.chars { filter.push("{char}", edit pieces) }
  filter.finish(edit pieces)
  expect pieces == whole
  whole
}

// Smooths a passage that should need no guess.
pub fn surely(typed: Str, options: Options = Options {}) -> Text {
  var filter = Smoother.new(options)
  prose = passage(edit filter, expand_tags(typed))
  expect filter.guesses == 0
  shown(prose)
}

pub fn smooth(typed: Str, options: Options = Options {}) -> Text {
  var filter = Smoother.new(options)
  shown(passage(edit filter, expand_tags(typed)))
}
