import test_tabs { BrowserTab, css, wait }
import ../rules/samples { godot, kevin, mimi }
import ../viewer { follow_by_name, let_everyone_land, numbers_in, paused_at, paused_phone, text_of }

with test_tabs

fn is_in_window(tab: BrowserTab, selector: Str, height: Int) -> Bool {
  tab.bounding_boxes(css(selector))
    .any(box => box.y.round() >= 0.0 and (box.y + box.height).round() <= F64(height))
}

test "in a narrow window, Godot's figures show without scrolling, and lead to his replay" {
  set_time_limit(120s)
  (width, height) = each((900, 700), (390, 800))
  tab = if width == 390 { paused_phone() } else { paused_at(75) }
  tab.resize(width, height)
  tab.type("Time of morning", "75")
  let_everyone_land()
  tab.scroll_by(css(".ticker"), 0.0, -5000.0)
  if width == 390 { tab.tap(css("#handle-{godot}")) } else { tab.hover(css("#handle-{godot}")) }
  expect is_in_window(tab, "h1", height) and is_in_window(tab, "#card dl, .strip", height)
  expect text_of(tab, ".strip p > *") == "Godot | 75 waited · 0 drunk · joint 12th"

  wait(8s)
  expect tab.count(css(".scrawl")) == 1
  tab.click("Full card")
  expect text_of(tab, "#card h2") == "Godot" and is_in_window(tab, ".replay > svg", height)
  expect is_in_window(tab, "#card h2", height)
  expect tab.count(css(".scrawl")) == 0
    and numbers_in(tab, "#runner-{godot}", "transform")[0] == 84.0
  wait(8s)
  expect tab.count(css(".scrawl")) == 1
}

test "at any width, anyone's figures show by the picture, which stays clear and stays put" {
  set_time_limit(180s)
  tab = paused_at(165)
  for width in [320, 390, 600, 767, 768, 840, 900, 991, 992, 1440] {
    tab.resize(width, 700)
    tab.press("escape")
    tab.scroll_by(css(".ticker"), 0.0, -5000.0)
    (picture, controls) = (tab.bounding_box(css(".stage")), tab.bounding_box(css(".controls")))
    for target in ["#handle-{mimi}", "#handle-{kevin}", ".turtle .pupil"] {
      tab.hover(css(target))
      expect is_in_window(tab, "#card dl, .strip", 700)
      expect tab.bounding_boxes(css(".stage, .controls")) == [picture, controls]
      expect tab.is_visible(css(".strip")) == (width < 992)
      if width >= 992 { continue }
      expect tab.bounding_box(css(".strip")).y.is_near(picture.y + picture.height, 0.1)
      expect not tab.overflows_horizontally(css(".strip, .strip *"))
      card = tab.texts(css("#card :is(h2, dd)")).map(text => text.replace(" min", ""))
      expect text_of(tab, ".strip p > *")
        == if card[0] == "Dolores" {
          "Dolores | {card[1]} blinks so far"
        } else {
          "{card[0]} | {card[1]} waited · {card[2]} drunk · {card[3]}"
        }
    }
  }
}

test "the turtle's strip counts her blinks so far" {
  tab = paused_phone()
  follow_by_name(tab, "Dolores")
  for (minute, said) in [(17, "0 blinks so far"), (18, "1 blink so far"), (39, "2 blinks so far")] {
    tab.type("Time of morning", "{minute}")
    expect tab.is_visible(said) and text_of(tab, ".strip p > *") == "Dolores | {said}"
  }
}
