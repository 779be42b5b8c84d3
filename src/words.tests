fn words_in(texts: [Str]) -> Words {
  var found = Words()
  for text in texts { found.add_those_in(text) }
  found
}

test "a word is a whole run of letters, digits, _ and $ that doesn't begin with a digit" {
  expect words_in(["class $Queue_2\{#job;_}/*Z*/ 9lives 0xff z\r\ncafés job"]).all.keys()
    == ["class", "$Queue_2", "job", "_", "Z", "z", "caf", "s"]
  expect words_in(["", "Po", "ol", "4711 ."]).all.keys() == ["Po", "ol"]
}

test "a text needn't be UTF-8" {
  var found = Words()
  found.add_those_in([0xff, 'a', 0, 'b', 0xc3])
  expect found.all.keys() == ["a", "b"]
}

test "a public name is a word, in one of three forms" {
  public_words = words_in(["Pool job symbol"])
  (word, form) = (each("Pool", "job", "symbol"), each(Form.all))
  expect public_words.name_with(public_words.code_of(Name { word, form }.text()))
    == Name { word, form }
  expect Form.all.map(a_form => Name { word: "job", form: a_form }.text())
    == ["#job", "<symbol job>", "job"]
}

test "no other name is public" {
  text = each(
    "",
    "#",
    "pool",
    "Poo",
    "Pooled",
    "Pool job",
    " job",
    "job\n",
    "##job",
    "job#",
    "get job",
    "<symbol>",
    "<symbol >",
    "<symbol job",
    "<symbol #job>",
    "#<symbol job>",
    "<symbol job>>",
  )
  expect words_in(["Pool job symbol get"]).code_of(text) == not_public
}
