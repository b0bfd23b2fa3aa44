// What's dropped between the end of a list or a clause and a closing mark. The rules for articles
// and for trailing empty items have more cases in their own files.

import ./helpers { smooth }

test "a space at the end of a list parts words, but doesn't come before punctuation" {
  expect smooth("[list][item] tea [item] jam [end]are here") == "tea and jam are here"
  expect smooth("([list]tea [item]jam [end])") == "(tea and jam)"
  expect smooth("[list]tea[end] ...") == "tea ..."
}

test "a space before a clause's end is like one before a list's" {
  clause = each("[clause]x [/clause]", "x [clause][/clause]", "x [clause][none]y[/clause]")
  expect smooth("{clause}.") == "x." and smooth("{clause} .") == "x ."
  expect smooth("{clause}z") == "x z" and smooth(clause) == "x"
  expect smooth("[clause]> ") == ">" and smooth("[clause][/clause]> ") == "> "
}

test "a closing quote or brace drops the space at a list's or a clause's end" {
  expect smooth("‘Take [list]tea [item]jam [end]’") == "‘Take tea and jam’"
  expect smooth("\{A box [clause]of [list][end][/clause]}") == "\{A box}"
  expect smooth("Say [clause][list][end][/clause]\"hello\"") == "Say \"hello\""
}

test "each closing mark drops a list's last space, a lone article and a trailing item's break" {
  mark = each(".", ",", ";", ":", "!", "?", ")", "]", "}", "”", "’", "…")
  expect smooth("[list]tea [end]{mark}") == "tea{mark}"
  expect smooth("[list]tea [end] {mark}") == "tea {mark}"
  expect smooth("[list]tea[line][end]{mark}") == "tea\n{mark}"
  expect smooth("tea [a][clause][/clause]{mark}") == "tea{mark}"
  expect smooth("[list]tea[item][line][end]{mark}") == "tea{mark}"
}

test "only a closing mark drops a list's last space, a lone article or a trailing item's break" {
  for mark in "\"#$%&'(*+-/<=>@[\\^_`\{|~7x“‘—«¿é".chars {
    expect smooth("[list]tea [end]{mark}") == "tea {mark}"
    expect smooth("tea [a][clause][/clause]{mark}").starts_with("tea a")
    expect smooth("[list]tea[item][line][end]{mark}") == "tea\n{mark}"
  }
}
