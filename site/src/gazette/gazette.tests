import test_tabs { BrowserTab, css, open_tab, wait }
import ../helpers {
  enough_button, exaggerate, explain, objection, open_club, open_sequel, pick, say, shown, slot_key,
  tell_small_tale,
}
import ../rules/helpers as made {
  honest, less_modest, modest, retract, small, small_sequel, trilogy, whopper,
}

with test_tabs

test "a sworn yarn makes the front page, and is compared with last year's" {
  tab = open_tab("/")
  tell_small_tale(tab)
  expect shown(tab, ".gazette h2") == "8-Foot Pike Hauled 3 Miles to Supper"
  expect shown(tab, ".standfirst")
    == "Teller named Honest to a Fault. This is the local record for 1909."
  expect shown(tab, ".figure") == "8 ft | 5 ft | 3 mi | 45 ft | 212"
  expect tab.texts(css(".change")) == [
    "down 1 on last year",
    "up 1 on last year",
    "same as last year",
    "up 25 on last year",
    "up 20 on last year",
  ]
  expect shown(tab, ".gauge")
    == "fish 8 ft | snow 5 ft | road 3 mi | frying pan 10 ft | supper table 45 ft"
}

test "the teller's rank turns on the last point of applause, and one mile is singular" {
  (table, applause, rank) = each((117, 699, "Promising Fibber"), (118, 700, "Stretcher of Truths"))
  tab = open_tab("/")
  for size in [25, 13, 1] {
    say(tab, size)
    pick(tab, enough_button)
  }

  say(tab, table)
  pick(tab, "Swear it’s all true")
  expect shown(tab, ".gazette h2") == "25-Foot Pike Hauled 1 Mile to Supper"
  expect shown(tab, ".figures > :last-child .figure") == "{applause}"
  expect shown(tab, ".standfirst") == "Teller named {rank}. This is the local record for 1909."
}

test "the yarn is next year's record, on the tape, in the lake and on the banner" {
  tab = open_tab("/")
  expect shown(tab, ".record") == "record 9" and tab.is_visible("the record, 9 ft")
  tell_small_tale(tab)
  pick(tab, "On to the contest of 1909")
  expect shown(tab, ".record") == "record 8" and tab.is_visible("the record, 8 ft")
  expect shown(tab, "#applause, #to-beat") == "0 | 212"
  tab.reload()
  expect tab.is_visible("The Lake Perhaps Liars’ Contest of 1909")
}

test "an old front page has its own figures, and is compared with the year before it" {
  set_time_limit(120s)
  tab = open_club([modest, less_modest, modest], modest[..1])
  pick(tab, "Record book")
  expect shown(tab, "dialog tbody td").starts_with(
    "1910 | 1 | 22 | 11 | 3 | 37 | 0 | 631 | 1909 | 1 | 23 | 13 | 5 | 60 | 0 | 764 | 1908"
  )
  pick(tab, "Read the yarn of 1909")
  expect shown(tab, ".figure") == "23 ft | 13 ft | 5 mi | 60 ft | 764"
  expect shown(tab, ".change").replace(" on last year", "") == "up 1 | up 2 | up 2 | up 23 | up 133"
  expect tab.texts(css(".gauge")) == [
    "boat 50 ft", "pine 80 ft", "fish 23 ft", "ox 16 ft", "barn 29 ft", "snow 13 ft", "road 5 mi",
    "frying pan 25 ft", "flapjack stack 40 ft", "supper table 60 ft",
  ]
}

test "a yarn can't be sworn to while a challenge stands" {
  tab = open_tab("/")
  for size in [3, 1, 1, 14] { say(tab, size) }

  expect not tab.is_visible("Swear it’s all true")
  pick(tab, "Take back the 14 ft supper table")
  say(tab, 13)
  pick(tab, "Swear it’s all true")
  expect tab.is_visible("On to the contest of 1909")
}

test "the yarn can be copied" {
  tab = open_tab("/")
  tell_small_tale(tab)
  pick(tab, "Copy the yarn")
  copied = tab.copied() else ""
  expect copied.starts_with("8-Foot Pike Hauled 3 Miles to Supper (1908)\n\nThe Catch\nI hooked")
  expect copied.ends_with("the supper table ran 45 ft, with a guest to every foot.")
}

test "the hall has its applause and Start over, when the yarn that was being read is cleared away" {
  tab = open_tab("/")
  tell_small_tale(tab)
  tab.store(:local, slot_key, none)
  say(tab, 20)
  expect shown(tab, "#applause") == "255" and tab.is_visible("Start over")
}

test "the banner names the year of the paper that's being read" {
  tab = open_club([], whopper)
  pick(tab, "Swear it’s all true")
  expect shown(tab, ".banner p") == "The Lake Perhaps Liars’ Contest of 1908"
  pick(tab, "On to the contest of 1909")
  expect shown(tab, ".banner p") == "The Lake Perhaps Liars’ Contest of 1909"
  pick(tab, "Record book")
  pick(tab, "Read the yarn of 1907")
  expect shown(tab, ".banner p") == "The Lake Perhaps Liars’ Contest of 1907"
}

test "the banner agrees with each paper's dateline, and with the hall on the way back" {
  set_time_limit(120s)
  (year, is_passed) = (each(1907..=1909), each(false, true))
  tab = open_club([modest, less_modest], modest)
  pick(tab, "Record book")
  pick(tab, "Read the yarn of {year}")

  // Another tab may move the contest on while this one is reading.
  if is_passed { open_tab("/").click("Swear it’s all true") }
  wait(1s)
  expect shown(tab, ".banner p, .dateline :first-child")
    == "The Lake Perhaps Liars’ Contest of {year} | Winter {year}"
  coming = if is_passed { 1911 } else { 1910 }
  pick(tab, "On to the contest of {coming}")
  expect shown(tab, ".banner p") == "The Lake Perhaps Liars’ Contest of {coming}"
}

test "a sequel's front page has its part and its ribbons, and opens with what it inherited" {
  tab = open_sequel([small], small_sequel)
  pick(tab, "Swear it’s all true")
  expect shown(tab, ".part") == "Part 2 of a tale begun in 1908"
  expect shown(tab, ".figure") == "12 ft | 5 ft | 4 mi | 46 ft | 656"
  expect shown(tab, ".ribbon")
    == "Ribbon for the fish | Ribbon for the road | Ribbon for the supper table"
  expect shown(tab, ".prose b") == "10 ft | 11 ft | 12 ft | 17 ft | 5 ft | 4 mi | 46 ft"
  expect shown(tab, ".prose del") == "11 ft | 15 ft"
  pick(tab, "Copy the yarn")
  expect (tab.copied() else "").lines()[2..4] == [
    "From Last Year",
    "You’ll remember what I swore to last year. The frying pan was 10 ft across.",
  ]
  pick(tab, "On to the contest of 1910")
  expect shown(tab, ".choice li") == "boat 17 ft | frying pan 11 ft | curled up"
}

test "a sequel may win nothing, and a fresh tale's front page has no word of sequels" {
  tab = open_sequel([small], [retract(:pan, 9)] + honest)
  pick(tab, "Swear it’s all true")
  expect shown(tab, ".prizes, .figures > :last-child .figure") == "No ribbons this year. | −62"
  pick(tab, "On to the contest of 1910")
  tell_small_tale(tab)
  expect shown(tab, ".part, .prizes, .prologue") == ""
}

fn read_paper(tab: BrowserTab, year: Int) -> Text {
  pick(tab, "Record book")
  pick(tab, "Read the yarn of {year}")
  shown(tab, ".gazette :is(h2, .part, .standfirst b, .prizes, .figures, .gauge, .prose)")
}

test "part 3 makes the Teller of the Tallest Tale, and the earlier yarns read as they did" {
  set_time_limit(120s)
  tab = open_sequel(trilogy[..2], [])
  tab.set_reduced_motion(true)
  earlier = [read_paper(tab, 1908), read_paper(tab, 1909)]
  pick(tab, "On to the contest of 1910")
  expect tab.count(css(".measurement")) == 5 and tab.count(css(".accepted")) == 7
  for size in [100, 60, 40] { say(tab, size) }

  exaggerate(tab, "flapjack stack", 184)
  expect objection(tab) == "Mabel objects | 368 ft | 200 ft"
  expect shown(tab, ".question").ends_with("You did say it was all on a slope.”")
  explain(tab, "stiff syrup")
  say(tab, 400)
  explain(tab, "bears in hats")
  pick(tab, "Swear it’s all true")
  expect shown(tab, ".part, .standfirst b")
    == "Part 3 of a tale begun in 1908 | Teller of the Tallest Tale"
  expect shown(tab, ".standfirst")
    == "Named Teller of the Tallest Tale. This is the local record for 1911."
  expect shown(tab, ".figures > :last-child .figure") == "3,785" and tab.count(css(".ribbon")) == 2
  expect shown(tab, "article:first-child .gauge") == "boat 200 ft | pine 200 ft | fish 100 ft"
  expect [read_paper(tab, 1908), read_paper(tab, 1909)] == earlier
}
