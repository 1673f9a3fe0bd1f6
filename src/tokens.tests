fn words_of(line: Str) -> Text { split(line, 0).map(token => token.text).join("|") }

test "words end at spaces, and keep their punctuation" {
  expect words_of(" It's  (too)\tfar,\u{a0}by 1.5 car-lengths ! ")
    == "It's|(too)|far,|by|1.5|car-lengths|!"
  expect split(each("", " \t"), 0).is_empty()
}

test "a long dash or an ellipsis ends a word" {
  expect words_of("—cars—and…trees— — so") == "—cars—|and…|trees—|—|so"
}

test "two hyphens or three full stops end a word, which keeps the whole run of them" {
  expect words_of("--cars--and...trees―so....5---$5") == "--cars--|and...|trees―|so....|5---|$5"
  expect words_of(`"cars..."--"and"--.5`) == `"cars..."--|"and"--|.5`
  expect words_of("well-known so..on a-.-b") == "well-known|so..on|a-.-b"
}

test "closing punctuation stays with a word that has ended, and anything else begins the next" {
  expect words_of("“cars…”—(and)…?!") == "“cars…”—|(and)…?!"
  expect words_of(`"cars…"—"and…"`) == `"cars…"—|"and…"`
  expect words_of("near—.5 so….Then fee—€ 5") == "near—|.5|so….|Then|fee—|€|5"
  expect words_of("说：“好……”-5度.2个50%的👍树") == "说：|“好……”|-5|度.|2|个|50%|的|👍|树"
}

test "each Chinese or Japanese character is a word" {
  expect words_of("「停车」太难。20台のbus") == "「停|车」|太|难。|20|台|の|bus"
  expect words_of("バスがない") == "バ|ス|が|な|い"
  expect words_of("スーパー、100ｶｰﾄﾞ2枚") == "ス|ー|パ|ー、|100|ｶ|ｰ|ﾄ|ﾞ|2|枚"
}

test "。 and 、 end any word, as a long dash does" {
  expect words_of("「50%。」20、bus、.5、$3") == "「50%。」|20、|bus、|.5、|$3"
}

test "a word's letters are found inside its punctuation" {
  expect split(" (it's), ?!", 0).map(token => (token.letters_start, token.letters_end))
    == [(2, 6), (9, 11)]
}

test "the words spell out the line, apart from its spacing" (line: Text, other: Text) {
  text = "{line}—{other} 停{line}"
  spelled =
    split(text, 0).map(token => if token.follows_space { " " + token.text } else { token.text })
  expect spelled.join("") == " " + unicode.words(text).join(" ")
}
