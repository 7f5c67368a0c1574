import test_tabs { css, open_tab }
import ../helpers { objection, open_club, open_sequel, pick, say, shown, tell_small_tale }
import ../rules/helpers as made { modest, random_game, trilogy, whopper }

with test_tabs

test "the book lists every year, newest first" {
  set_time_limit(120s)
  tab = open_tab("/")
  tell_small_tale(tab)
  pick(tab, "Record book")
  expect tab.texts(css("dialog tbody td"))
    == ["1908", "1", "8", "5", "3", "45", "0", "212", "1907", "1", "9", "4", "3", "20", "0", "192"]
  pick(tab, "Read the yarn of 1907")
  expect shown(tab, ".gazette h2") == "9-Foot Pike Hauled 3 Miles to Supper"
  expect tab.has_text(css(".standfirst"), "This was the local record for 1908.")
  expect tab.count(css(".change")) == 0
}

test "reading an old yarn leaves the one that's being told as it was" {
  tab = open_tab("/")
  say(tab, 20)
  pick(tab, "Record book")
  pick(tab, "Read the yarn of 1907")
  pick(tab, "On to the contest of 1908")
  expect shown(tab, "#applause") == "255" and shown(tab, ".speech h2") == "Gus objects"
}

test "applause has its comma, and a margin from the table's edge" {
  tab = open_club([whopper], [])
  pick(tab, "Record book")
  expect shown(tab, "dialog tbody td:last-child") == "3,212 | 192"
  table = tab.bounding_box(css("dialog table"))
  for figure in tab.bounding_boxes(css("dialog .applause")) {
    expect figure.x + figure.width <= table.x + table.width - 8.0
  }
}

test "the book gives each year's applause just as that year's front page does" {
  set_time_limit(120s)
  tab = open_club([random_game(1), whopper, random_game(2), modest], [])
  for year in 1907..=1911 {
    pick(tab, "Record book")
    listed = tab.texts(css("dialog tbody td:last-child"))[1911 - year]
    pick(tab, "Read the yarn of {year}")
    expect listed == shown(tab, ".figures > :last-child .figure")
  }
}

test "applause sorts by number, and not by its text" {
  tab = open_club([whopper, modest], [])
  pick(tab, "Record book")
  pick(tab, css("dialog th:last-child button"))
  expect shown(tab, "dialog tbody td:last-child") == "192 | 631 | 3,212"
  pick(tab, css("dialog th:last-child button"))
  expect shown(tab, "dialog tbody td:last-child") == "3,212 | 631 | 192"
}

test "the book has each yarn's part and ribbons, and a fresh tale ends the run" {
  set_time_limit(120s)
  tab = open_sequel(trilogy, [])
  pick(tab, "A fresh tale")
  for size in [3, 1, 1, 2] { say(tab, size) }

  pick(tab, "Swear it’s all true")
  pick(tab, "Record book")
  expect tab.texts(css("dialog tbody td")).chunks(8).map(row => row.join(" ")) == [
    "1911 1 3 1 1 2 0 0",
    "1910 3 100 60 40 400 2 3,785",
    "1909 2 100 60 20 150 2 3,023",
    "1908 1 100 46 12 150 0 3,212",
    "1907 1 9 4 3 20 0 192",
  ]
  pick(tab, "Close")
  pick(tab, "On to the contest of 1912")
  pick(tab, "The sequel")
  expect shown(tab, ".inherits, .ledger li") == "The sequel is part 2, and inherits nothing."
  say(tab, 20)
  expect objection(tab) == "Gus objects | 4,000 lb | 432 lb"
  expect shown(tab, "#applause, #explain small, .backfire")
    == "405 | 3 of 3 left | It would triple Mabel’s sum for the helpings."
}

test "no heading of the book is cut short" {
  set_time_limit(120s)
  tab = open_tab("/")
  tab.resize(each(1366, 900), 800)
  pick(tab, "Record book")
  for heading in [
    "Year", "Part", "Fish, ft", "Snow, ft", "Road, mi", "Table, ft", "Ribbons", "Applause",
  ] {
    expect (heading, tab.overflows_horizontally(css("dialog th span", text: heading)))
      == (heading, false)
  }
}
