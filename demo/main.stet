// A tiny story whose rules print scraps, none of them knowing what comes before or after.

import io
import smoother { Code, Exceptions, Mark, Options, Prose, Smoother, expand_tags }

data Thing { name: Str, is_hidden: Bool = false }

// Pushes a fragment, and shows at once whatever prose is ready.
fn say(edit story: Smoother, fragment: Str) {
  var prose = Prose {}
  story.push(fragment, edit prose)
  show(prose)
}

fn show(prose: Prose) { io.write_stdout(prose.render(markdown)) }

fn markdown(mark: Mark) -> Text {
  match mark.style {
    :italic => "*"
    :bold => "**"
    :underline => "_"
    :fixed => "`"
  }
}

fn describe_room(edit story: Smoother, title: Str, things: [Thing]) {
  say(edit story, "{Code.paragraph}{Code.bold}{title}{Code.end_bold}{Code.line}")
  say(edit story, "{Code.clause}There {Code.if_one}is{Code.if_many}are{Code.if_any} {Code.list}")
  for thing in things {
    say(edit story, "{Code.item}{Code.article}")
    if not thing.is_hidden { say(edit story, thing.name) }
  }

  say(edit story, "{Code.end_list} here.{Code.if_none}The room is bare.{Code.end_clause}")
  say(edit story, "{Code.paragraph}")
}

fn main() {
  exceptions = Exceptions.new(a: ["Oaxacan"], an: ["herb*"])
  var story = Smoother.new(Options { exceptions })
  things = [
    Thing { name: "hourglass" },
    Thing { name: "trapdoor", is_hidden: true },
    Thing { name: "Oaxacan rug" },
    Thing { name: "herbal tonic" },
    Thing { name: "ghost", is_hidden: true },
  ]

  describe_room(edit story, "The Apothecary", things)

  // Authors can type tags in place of the bytes.
  say(edit story, expand_tags("\n\n[cap][a][i]enormous[/i] owl watches you. [line]"))
  say(edit story, expand_tags("[para]You can go [choice][item]north [item][item]down [end].\n"))

  // The same rule words a room with one thing or none, and never counts them.
  describe_room(edit story, "The Cellar", [Thing { name: "urn" }])
  describe_room(edit story, "The Crypt", [Thing { name: "ghost", is_hidden: true }])

  var rest = Prose {}
  story.finish(edit rest)
  show(rest)
}
