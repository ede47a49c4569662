import test_tabs { css, open_tab }
import ./player { press_floor, right_floor }

with test_tabs

test "each memorandum names the form that was on the desk, and the office that appeared" {
  set_time_limit(120s)
  tab = open_tab("/")
  for mistakes in 1..=12 {
    tab.click(css("#visitor-{mistakes % 3}"))
    [color, stamp, subject] = tab.texts(css(".paper dd")) else panic("a form has three parts")
    top = tab.count(css(".floor"))
    belonged_on = right_floor(tab)
    sent_to = belonged_on % top + 1
    press_floor(tab, sent_to)

    opened_on = belonged_on + 1
    [sign, name] = tab.texts(css("#floor-{opened_on}.newest .lettering > *"))
      else panic("the new office should be just above the old one")
    expect tab.texts(css(".memo > *"))[..3] == [
      "Memorandum No. {mistakes}",
      "That was a {color} form stamped {stamp} about {subject}. It belonged on {belonged_on}.",
      "So the {name.replace(" (by mail only)", "")} opens on {opened_on}, for: {sign}.",
    ]
    expect tab.is_visible("Everyone above moves up one.") == (belonged_on < top)

    // Only the office that they were sent to answers, even if it has just moved up.
    answers_from = if sent_to > belonged_on { sent_to + 1 } else { sent_to }
    expect tab.texts(css("#floor-{answers_from} .answer")) == ["Not here"]
    expect tab.count(css(".answer")) == 1 and tab.count(css(".newest")) == 1
  }
}
