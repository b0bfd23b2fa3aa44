// Times the smoother on ordinary text, and on input that's meant to be its worst.

import smoother { Exceptions, Options, Prose, Smoother, expand_tags }

const input_size = 32_000_000
const rounds = 5

const description = """
  The corridor bends to the east here, and the lamplight falls across a row of portraits whose eyes
  have all been scratched away. Somewhere below, water is dripping onto stone, and the draught that
  comes up the stairs smells of salt and old rope. Nobody has swept this floor in a very long time.
  """

const inventory = """
  [para][b]Cellar[/b][line]You can see [list][item][a]apple[item][item][a]brass lantern[item][a]
  [i]odd[/i] key[item][a]hourglass[end] here.[para][cap][a]troll blocks the way north.[line]
  """

const clause = """
  [para][clause]There [one]is[many]are[any] [list][item][a]apple[item][a]box [clause](in which
  [one]is[many]are[any] [list][a]key[end])[/clause][end] here.[none]The room is bare.[/clause]
  """

fn measure(name: Str, typed: Str, fragment_size: Size = 65_536) {
  sample = expand_tags(typed.replace("\n", " "))
  input = sample.repeat(input_size / sample.size)
  exceptions = Exceptions.new(a: ["Oaxaca*"], an: ["herb*"])
  var best = 1h, written = 0
  for _ in 0..rounds {
    var story = Smoother.new(Options { exceptions }), out = Prose {}, rest = input[..]
    written = 0
    start = Clock.monotonic()
    while not rest.is_empty() {
      fragment = rest.first_bytes(fragment_size)
      rest = rest[fragment.size..]
      story.push(fragment, edit out)
      written += out.text.size
      out.clear()
    }

    story.finish(edit out)
    written += out.text.size
    best = min(best, Clock.monotonic() - start)
  }

  speed = F64(input.size) / best.float_seconds() / 1e6
  Console.print("{name.pad_end(28)}{speed.to_fixed(0).pad_start(6)} MB/s, {written} bytes out")
}

fn main() {
  measure("description", description + "[para]")
  measure("inventory", inventory)
  measure("both", description + inventory)
  measure("both, in 24-byte scraps", description + inventory, 24)
  measure("both, a byte at a time", description + inventory, 1)
  measure("items with commas", "[list]Oslo[item]Paris, France[item]Rome, Italy[end]. ")
  measure("one endless item", "[list]" + "1,000 and ".repeat(10_000))
  measure("lists that never end", "[list]x[item]y")
  measure("those, a byte at a time", "[list]x[item][i]y[/i]", 1)
  measure("deep lists that do end", "[list]x[item][i]y[/i]".repeat(400) + "[end]".repeat(400))
  measure("endless words", "[a]" + "e".repeat(100_000))
  measure("clauses", clause)
  measure("clauses that never end", "[clause][list]several words")
  measure("deep clauses that do end", "[clause]x".repeat(1000) + "[/clause]".repeat(1000))
}
