import test_tabs { BrowserTab, css, open_tab, wait }
import ./art/symbols { paper_of, stamp_outline, subject_outline }
import ./forms { Color, Stamp, Subject }
import ./player { send_right, send_wrong, tallies }
import ./signs { all_signs }

with test_tabs

// Each word that a sign can use, with the attribute that draws its symbol.
fn legend() -> List<(Text, Text)> {
  Color.all.map(it => (Text(it.name), "fill=\"{paper_of(it)}\""))
    + Stamp.all.map(it => (Text(it.name), "d=\"{stamp_outline(it)}\""))
    + Subject.all.map(it => (Text(it.name), "d=\"{subject_outline(it)}\""))
}

test "no two words share a symbol" {
  expect Set.of(legend().map(((_, shape)) => shape)).size == 4 + 4 + 6
}

test "every possible sign has a symbol for each of its words, and no others" {
  set_time_limit(120s)
  symbols = legend()
  for sign in all_signs() {
    words = sign.words().lower_ascii()
    drawn = Symbols.html(sign).into_text()
    for (word, shape) in symbols { expect drawn.contains(shape) == words.contains(word) }
  }
}

fn expect_symbols_to_match_words(tab: BrowserTab, floor: Int) {
  words = tab.texts(css("#floor-{floor} .sign"))[0].lower_ascii()
  for (word, shape) in legend() {
    expect (tab.count(css("#floor-{floor} .symbols [{shape}]")) == 1) == words.contains(word)
  }
}

test "someone who only reads the signs is always right, however the tower grows" {
  set_time_limit(120s)
  tab = open_tab("/")
  for mistakes in 1..=15 {
    for turn in 0..5 {
      if tab.is_visible("Nobody is waiting. Enjoy it.") { wait(6.5s) }
      if turn == 0 { send_wrong(tab) } else { send_right(tab) }
    }

    expect tallies(tab)[..2] == ["{4 * mistakes}", "{3 + mistakes}"]
  }

  for floor in 1..=18 { expect_symbols_to_match_words(tab, floor) }
}

test "an office with a single form says that it works by mail" {
  tab = open_tab("/")
  for _ in 0..3 {
    tab.click(css("#visitor-1"))
    send_wrong(tab)
  }

  expect tab.texts(css(".name")).map(name => name.ends_with("(by mail only)"))
    == [true, true, false, false, false, false]
  expect tab.is_visible("A form with its own office goes by mail, so 1 visitor has a new one.")
}

test "a clerk who is never right completes the ministry" {
  set_time_limit(240s)
  tab = open_tab("/")
  for _ in 0..93 { send_wrong(tab) }
  wait(2s)
  expect tab.texts(css(".review h2")) == ["Every form has its own office"]
  expect tab.count(css(".caption")) == 96
}
