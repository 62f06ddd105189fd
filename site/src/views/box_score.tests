import test_tabs { css }
import ../viewer { paused_at, text_of }

with test_tabs

test "the box score has the final figures, sorts by any of them, and leads to a card" {
  tab = paused_at(180)
  tab.click("Follow Lady Barge")
  expect text_of(tab, "#card dd") == "9 min | 15 min | 2nd"
  expect tab.texts(css(".box-score td")).filter(text => text != "")[..10].join(", ")
    == "1, Lucy Fur, Azure Saints, 6, 17, 2, Lady Barge, Ember Bandits, 9, 15"
  tab.click(css(".box-score th:nth-child(4) button"))
  expect tab.texts(css(".box-score td button"))[0] == "Prudence"
}
