// A slow, plain reading of clauses, which gets to the end of each before it counts or keeps
// anything. It shares no code with the real one.

import smoother { Code }
import ./model { Token, is_visible }

// Returns the passage as it would be typed without clauses. Those that begin at the positions in
// `guessed` count as many.
pub fn kept(tokens: [Token], guessed: [Int] = []) -> List<Token> {
  var reading = Reading { tokens, guessed, futures: [] }
  reading.passage().map(part => part.token)
}

// Returns what's kept for each choice of clauses to guess, up to a number of them.
pub fn kept_with_guesses(tokens: [Token], most: Int) -> List<(Int, List<Token>)> {
  var choices: List<List<Int>> = [[]]
  for at, token in tokens {
    if token is not :code(:clause) { continue }
    choices += choices.filter(guessed => guessed.size < most).map(guessed => guessed + [at])
  }

  choices.map(guessed => (guessed.size, kept(tokens, guessed)))
}

// What may yet happen to a clause that's open where the tokens stop.
type Future = more_items(Int) | guess

const all_futures = [Future.more_items(0), :more_items(1), :more_items(2), :guess]

// Tries every future of a passage that has only begun. Returns the start that they all keep, and
// the rest of what any of them keeps, or none if there are too many to try.
pub fn sure_and_waiting(tokens: [Token]) -> (List<Token>, List<Token>)? {
  var first = Reading { tokens, guessed: [], futures: [] }
  var sure = first.passage(), possible = Map<Int, Token>()
  if first.left_open > 3 { return none }
  for choice in 0..all_futures.size.pow(first.left_open) {
    futures = List.filled_by(first.left_open, at => {
      all_futures[choice / all_futures.size.pow(at) % all_futures.size]
    })

    var reading = Reading { tokens, guessed: [], futures }
    parts = reading.passage()
    var same = 0
    while parts.get(same)?.number is some(number) and sure.get(same)?.number == number { same += 1 }
    sure.truncate(same)
    for part in parts {
      if part.number is some(number) { possible[number] = part.token }
    }
  }

  for part in sure { possible.retain((number, _) => number != part.number) }
  (sure.map(part => part.token), possible.values())
}

type Reading {
  tokens: [Token],
  guessed: [Int],
  futures: [Future],  // The innermost open clause's is first.
  at: Int = 0,
  parts_made: Int = 0,
  left_open: Int = 0,  // How many clauses have run into the end of the tokens.
}

data Part {
  token: Token,
  number: Int?,  // It has none if it comes after the tokens stop.
  switch: Code,
  is_own: Bool = true,  // Or else an inner clause kept it.
}

fn Reading.part(edit self, token: Token, switch: Code) -> Part {
  @parts_made += 1
  Part { token, number: if @left_open == 0 { @parts_made } else { none }, switch }
}

fn Reading.passage(edit self) -> List<Part> {
  var parts = List<Part>(), lists = 0
  while @tokens.get(@at) is some(token) {
    @at += 1
    if token is :code(:clause) {
      parts += @clause(lists > 0)
    } else {
      parts.push(@part(token, :if_any))
    }

    lists = max(lists + depth_change(token), 0)
  }

  parts
}

fn Reading.clause(edit self, is_in_list: Bool) -> List<Part> {
  var future: Future? = if @guessed.has(@at - 1) { :guess } else { none }
  var parts = List<Part>(), switch = Code.if_any, lists = 0
  loop {
    token = @tokens.get(@at) else {
      if not has_whole_list(parts) { future = future else @futures.get(@left_open) }
      @left_open += 1
      break
    }

    if token is :code(:item | :end_list) and lists == 0 and is_in_list { break }
    @at += 1
    match token {
      :code(:end_clause) => break
      :code(:clause) => for inner in @clause(is_in_list or lists > 0) {
        parts.push(Part { ..inner, switch, is_own: false })
      }
      :code(code) if code is :if_none | :if_one | :if_many | :if_any => {
        for _ in 0..lists { parts.push(@part(:code(:end_list), switch)) }
        lists = 0
        switch = code
      }
      else => parts.push(@part(token, switch))
    }

    lists = max(lists + depth_change(token), 0)
  }

  // More items go in the outermost open list, and in a new one in case none has begun.
  var items = List<Token>()
  if future is some(:more_items(more)) {
    for _ in 0..more { items += [Token.code(:item), Token.char('x')] }
  }

  for level in reverse 0..lists {
    if level == 0 { parts += items.map(item => @part(item, switch)) }
    parts.push(@part(:code(:end_list), switch))
  }

  if future is some(:more_items(_)) and items_with_text(parts) is none {
    list = [Token.code(:list)] + items + [Token.code(:end_list)]
    parts += list.map(token => @part(token, :if_any))
  }

  count = if future is some(:guess) { 2 } else { items_with_text(parts) else 2 }
  empty_list = [@part(:code(:list), switch), @part(:code(:end_list), switch)]
  fitting = parts.filter(part => fits(part.switch, count))

  // A second empty list would change nothing but how much is held.
  ending = fitting.last_items(2).map(part => part.token)
  if ending == empty_list.map(part => part.token) { fitting } else { fitting + empty_list }
}

// Returns as much as there is of the list that gives the count.
fn counted_list(parts: [Part]) -> List<Token>? {
  start = try parts.find_where(part => {
    part.is_own and part.switch is :if_any and depth_change(part.token) == 1
  })

  var list = List<Token>()
  for part in parts[start..] {
    list.push(part.token)
    if list.sum(depth_change) == 0 { break }
  }

  list
}

fn has_whole_list(parts: [Part]) -> Bool { counted_list(parts)?.sum(depth_change) == 0 }

fn items_with_text(parts: [Part]) -> Int? {
  var with_text = Set<Int>(), item = 0, depth = 0
  for token in try counted_list(parts) {
    depth += depth_change(token)
    if depth == 1 and token is :code(:item) { item += 1 }
    if is_visible(token) { with_text.add(item) }
  }

  with_text.size
}

fn fits(switch: Code, count: Int) -> Bool {
  match switch {
    :if_none => count == 0
    :if_one => count == 1
    :if_many => count >= 2
    else => count >= 1
  }
}

fn depth_change(token: Token) -> Int {
  match token {
    :code(:list | :choice) => 1
    :code(:end_list) => -1
    else => 0
  }
}
