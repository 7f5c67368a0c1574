import test_tabs { css, open_tab }
import ../helpers { open_club, open_sequel, pick, pull_to, say, shown }
import ../rules/helpers as made { less_modest, modest, trilogy }

with test_tabs

test "the mark on the tape is last year's size for whatever is being measured" {
  tab = open_club([less_modest, modest], [])
  sizes: List<(Measure, Int, Int)> = [
    (:fish, 22, 23), (:boat, 45, 50), (:pine, 70, 80), (:pan, 24, 25), (:snow, 11, 13),
    (:ox, 14, 16), (:barn, 26, 29), (:road, 3, 5), (:stack, 31, 40), (:board, 37, 60),
  ]
  for (measure, last_year, this_year) in sizes {
    if not boasts.has(measure) { pick(tab, "Stretch the {measure.label}") }
    expect shown(tab, ".track .record") == "record {last_year}"
    say(tab, this_year)
  }

  for (measure, last_year, _) in sizes {
    pick(tab, "Retract the {measure.label}")
    expect shown(tab, ".track .record") == "record {last_year}"
  }
}

test "the mark is where the tape ends when it's pulled to the record" {
  tab = open_club([modest], less_modest[..4])
  mark = tab.attribute(css(".track .record"), "style")
  pull_to(tab, 11)
  expect mark
    == tab.attribute(css(".track .ribbon"), "style").map(it => it.replace("width", "left"))
  expect mark is some(style) and style.starts_with("left: 47.05")
}

test "a prop that last year's yarn didn't measure has no mark" {
  tab = open_tab("/")
  say(tab, 20)
  pick(tab, "Stretch the boat")
  expect tab.count(css(".track")) == 1 and tab.count(css(".track .record")) == 0
}

test "a prop that last year's yarn only inherited has its mark too" {
  tab = open_sequel(trilogy[..2], [])
  pick(tab, "Retract the ox")
  expect shown(tab, ".track .record") == "record 46"
}
