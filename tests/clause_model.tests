// A slow, plain reading of clauses, which gets to the end of each before it counts or keeps
// anything. It shares no code with the real one.

import smoother { Code }
import ./model { Token, is_visible }

// Returns the passage as it would be typed without clauses. Those that begin at the positions in
// `guessed` count as many.
pub fn kept(tokens: [Token], guessed: [Int] = []) -> List<Token> {
  var reading = Reading { tokens, guessed }
  var plain = List<Token>(), lists = 0
  while reading.next() is some(token) {
    if token is :code(:clause) { plain += reading.clause(lists > 0) } else { plain.push(token) }
    lists = max(lists + depth_change(token), 0)
  }

  plain
}

// Returns what's kept for each choice of clauses to guess, up to a number of them.
pub fn kept_with_guesses(tokens: [Token], most: Int) -> List<(Int, List<Token>)> {
  var choices: List<List<Int>> = [[]]
  for at, token in tokens {
    if token is not :code(:clause) { continue }
    choices += choices.filter(guessed => guessed.size < most).map(guessed => guessed + [at])
  }

  choices.map(guessed => (guessed.size, kept(tokens, guessed)))
}

type Reading { tokens: [Token], guessed: [Int], at: Int = 0 }

// A token in a clause. It's the clause's own unless an inner clause kept it.
data Part { token: Token, switch: Code, is_own: Bool = true }

fn Reading.next(edit self) -> Token? {
  token = try @tokens.get(@at)
  @at += 1
  token
}

fn Reading.clause(edit self, is_in_list: Bool) -> List<Token> {
  is_guessed = @guessed.has(@at - 1)
  var parts = List<Part>(), switch = Code.if_any, lists = 0
  while @tokens.get(@at) is some(token) {
    if token is :code(:item | :end_list) and lists == 0 and is_in_list { break }
    @at += 1
    match token {
      :code(:end_clause) => break
      :code(:clause) => for inner in @clause(is_in_list or lists > 0) {
        parts.push(Part { token: inner, switch, is_own: false })
      }
      :code(code) if code is :if_none | :if_one | :if_many | :if_any => {
        for _ in 0..lists { parts.push(Part { token: :code(:end_list), switch }) }
        lists = 0
        switch = code
      }
      else => parts.push(Part { token, switch })
    }

    lists = max(lists + depth_change(token), 0)
  }

  for _ in 0..lists { parts.push(Part { token: :code(:end_list), switch }) }
  count = if is_guessed { 2 } else { items_with_text(parts) else 2 }
  parts.filter(part => fits(part.switch, count)).map(part => part.token)
    + [Token.code(:list), Token.code(:end_list)]
}

fn items_with_text(parts: [Part]) -> Int? {
  start = try parts.find_where(part => {
    part.is_own and part.switch is :if_any and depth_change(part.token) == 1
  })

  var with_text = Set<Int>(), item = 0, depth = 0
  for part in parts[start..] {
    depth += depth_change(part.token)
    if depth == 0 { break }
    if depth == 1 and part.token is :code(:item) { item += 1 }
    if is_visible(part.token) { with_text.add(item) }
  }

  with_text.size
}

fn fits(switch: Code, count: Int) -> Bool {
  match switch {
    :if_none => count == 0
    :if_one => count == 1
    :if_many => count >= 2
    else => count >= 1
  }
}

fn depth_change(token: Token) -> Int {
  match token {
    :code(:list | :choice) => 1
    :code(:end_list) => -1
    else => 0
  }
}
