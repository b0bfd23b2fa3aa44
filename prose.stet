// Finished prose, and the marks that show where its styles begin and end.

pub type Style = italic | bold | underline | fixed
pub type Edge = begin | end

// A style begins or ends just before the byte at `at` in its prose's text.
pub data Mark { at: Size, edge: Edge, style: Style }

// The smoother adds to the end of this. Let it grow, or show it and clear it as you go. The marks
// are in order, and over a whole passage they nest like brackets.
pub data Prose { text: Text = "", marks: List<Mark> = [] }

pub fn Prose.clear(edit self) {
  @text.clear()
  @marks.clear()
}

// Whether the marks are in order, and each is between two characters or at an end of the text.
// That's only false if you've made or edited them yourself.
pub fn Prose.has_sound_marks(self) -> Bool {
  @marks.all(mark => @text.is_boundary(mark.at))
    and every at in 1..@marks.size { @marks[at - 1].at <= @marks[at].at }
}

// Returns the text with each mark written in, as `spell` gives it.
pub fn Prose.render(self, spell: fn(Mark) -> Text) -> Text {
  require @has_sound_marks()

  var rendered = "", done = 0
  for mark in @marks {
    rendered.add(@text[done..mark.at])
    rendered.add(spell(mark))
    done = mark.at
  }

  rendered.add(@text[done..])
  rendered
}
