import test_tabs { css, open_tab, role, wait }
import ./playing { layers }

with test_tabs

test "choosing another picture ends the master's show, and Undo can't bring back the last one" {
  tab = open_tab("/")
  tab.click("Hint")
  tab.click("Show me")
  tab.click(css(".name", text: "Heart"))
  wait(2s)
  expect tab.count(css("#board .unlit")) == 23 and layers(tab) == (0, 0)
  expect tab.texts(css("[aria-current] .name")) == ["Heart"]
  expect tab.is_disabled("Undo") and tab.is_visible("$101.70")
  tab.back()
  expect tab.texts(css("[aria-current] .name")) == ["Flamingo"]
}

test "typed words become a sign, with an address to share" {
  tab = open_tab("/")
  tab.type("Your own words", " hi  al ")
  tab.click("Draw it")
  expect tab.texts(css("#lit")) == ["0 of 17 strokes lit"]
  friend = open_tab(tab.address(), browser: "friend")
  expect friend.texts(css("#lit")) == ["0 of 17 strokes lit"]
  expect friend.value("Your own words") == "HI AL"
}

test "words that can't be made are explained, and the sign in hand stays" {
  tab = open_tab("/?sign=heart")
  tab.click("Draw it")
  expect tab.texts(role(:alert)) == ["Type a word first."]
  tab.type("Your own words", "a&b")
  expect tab.count(css("nav [role=alert]")) == 0
  tab.click("Draw it")
  expect tab.texts(role(:alert)) == ["There's no pattern for “&”. Use A to Z and 0 to 9."]
  expect tab.texts(css("#lit")) == ["0 of 23 strokes lit"]
}

test "a broken link opens the flamingo" {
  tab = open_tab("/?sign=walrus&words=%3F%3F")
  expect tab.texts(css("[aria-current] .name")) == ["Flamingo"]
}

test "words in the address that can't be made open the flamingo, and say why" {
  (words, reason) = each(
    ("A+B+C", "A sign has room for 2 words."),
    ("FLAMINGOS", "A word can have up to 8 letters."),
    ("a%26b", "There's no pattern for “&”. Use A to Z and 0 to 9."),
    ("", "Type a word first."),
  )
  tab = open_tab("/?words={words}")
  expect tab.texts(css("[aria-current] .name")) == ["Flamingo"]
  expect tab.texts(css("nav [role=alert]")) == [reason]
}

test "the reason comes and goes with the address that it's about" {
  tab = open_tab("/?words=A+B+C")
  tab.click(css(".name", text: "Flamingo"))
  expect tab.count(css("nav [role=alert]")) == 0
  tab.type("Your own words", "HI")
  tab.back()
  expect tab.is_visible("A sign has room for 2 words.") and tab.value("Your own words") == "A B C"
  for address in ["/", "/?words=HI"] {
    expect open_tab(address).count(css("nav [role=alert]")) == 0
  }
}

test "the largest sign of words opens, with a price to beat" {
  tab = open_tab("/?words=88888888+88888888")
  expect tab.texts(css("#lit")) == ["0 of 192 strokes lit"] and tab.is_visible("The master's price")
}
