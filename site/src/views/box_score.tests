import test_tabs { css }
import ../audit { Audit }
import ../viewer { paused_at, text_of }

with test_tabs

test "the box score has the final figures, sorts by any of them, and leads to a card" {
  tab = paused_at(180)
  tab.click("Follow Lady Barge")
  expect text_of(tab, "#card dd") == "9 min | 15 min | 2nd | 3 points | joint 5th"
  expect tab.texts(css(".box-score td")).filter(text => text != "")[..10].join(", ")
    == "1, Lucy Fur, Azure Saints, 6, 17, 2, Lady Barge, Ember Bandits, 9, 15"
  tab.click(css(".box-score th:nth-child(4) button"))
  expect tab.texts(css(".box-score td button"))[0] == "Prudence"
}

test "every page of the box score keeps up with the clock" {
  set_time_limit(120s)
  tab = paused_at(0, morning: 2)
  for number in 2..=4 {
    tab.click("Page {number}")
    for minute in [150, 40] {
      tab.type("Time of morning", "{minute}")
      Audit(2, minute).expect_box_score(tab, page: number)
    }
  }
}

test "the box score marks a shared rank, and still sorts it as a number" {
  (ranks, names) = (".box-score td:first-child", ".box-score td button")
  tab = paused_at(165)
  tab.click("Page 3")
  expect tab.texts(css(ranks))[3..].join(" ") == "24 =25 =25 =25 =25 =25 =25"
  expect tab.texts(css(names))[3..].join(", ")
    == "Dawdle, Marge, Blush, Moss, Julep, Lichen, Just Kevin"
  tab.click("Page 4")
  expect tab.texts(css(ranks))[0] == "31" and tab.texts(css(names))[0] == "Fuchsia"

  tab.click(css(".box-score th:first-child button"))
  var numbers = List<Int>()
  for page in 1..=4 {
    tab.click("Page {page}")
    numbers.append(tab.texts(css(ranks)).filter_map(rank => rank.replace("=", "").to_int()))
  }

  expect numbers.size == 40 and numbers == numbers.sorted().reversed()
}
