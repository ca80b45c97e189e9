import test_tabs { BrowserTab, css, open_tab }
import ../playing { attribute_of, letters, sample_slugs, save_marks }
import ../rules/helpers { answer_to, clues_of }

with test_tabs

// Reads a log's strip back as "3 ~ 2", where ~ is the tail.
fn shown_log(tab: BrowserTab, log: Int) -> Text {
  run_count = tab.count(css(".strip.log-{log} .entry"))
  List
    .filled_by(run_count, run => {
      tails = tab.count(css("{entry_at(log, run)} .tail"))
      "~".repeat(tails) + tab.texts(css(entry_at(log, run))).join("")
    })
    .join(" ")
}

// A strip's first child is its letter.
fn entry_at(log: Int, run: Int) -> Text { ".strip.log-{log} .entry:nth-child({run + 2})" }

test "the ballroom's logs read as they were counted out on its plan" {
  tab = open_tab("/?room=ballroom")
  expect List.filled_by(5, log => shown_log(tab, log)) == [
    "5 3 ~ 5 ~ ~ 8 0", "6 0 6 ~ ~ ~ ~ 4", "7 2 ~ 4 1 0 ~ 1", "~ 0 1 ~ ~ 1 ~ 3", "~ 2 ~ 4 3 4 0 8",
  ]
}

test "and so do the entries under the tail, once it's solved" {
  tab = open_tab("/?room=ballroom")
  save_marks(tab, "ballroom", answer_to("ballroom"))
  expect List.filled_by(5, log => shown_log(tab, log)) == [
    "5 3 5 5 4 6 8 0", "6 0 6 1 1 4 3 4", "7 2 0 4 1 0 4 1", "1 0 1 5 1 1 4 3", "3 2 1 4 3 4 0 8",
  ]
}

test "in every room, each entry is drawn and read aloud as it's logged, with its heading" {
  set_time_limit(120s)
  slug = sample_slugs[each(0..sample_slugs.size)]
  (tab, logs) = (open_tab("/?room={slug}"), clues_of(slug).logs)
  expect tab.texts(css(".strip .letter")) == letters[..logs.size]
  for index, log in logs {
    numbers =
      log.entries.map(entry => if entry is :readable(distance) { "{distance}" } else { "~" })
    expect shown_log(tab, index) == numbers.join(" ")

    var aloud = List<Text>()
    for run, number in numbers {
      (word, degrees) =
        [("up", 270), ("right", 0), ("down", 90), ("left", 180)][(Int(log.dock.heading) + run) % 4]
      expect attribute_of(tab, "{entry_at(index, run)} .arrow path", "transform")
        == "rotate({degrees})"
      aloud.push("{word} {number.replace("~", "hidden")}")
    }

    start = "Log {letters[index]}, from row {log.dock.cell.y + 1}, column {log.dock.cell.x + 1}"
    expect tab.name_of(css(".strip.log-{index}")) == "{start}: {aloud.join(", ")}"
  }
}
