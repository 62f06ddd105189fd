// Helpers for the page tests.
import test_tabs { BrowserTab, css, open_blank_tab, open_tab, wait }
import ./chart/point { Point }
import ./rules/roster { Player, color }

// The page is slow to run at a screen's rate, and looks the same at this one.
pub fn tune_in() -> BrowserTab {
  tab = open_tab("/")
  tab.set_frame_rate(5)
  tab
}

pub fn paused_at(minute: Int, morning: Int = 1) -> BrowserTab {
  tab = tune_in()
  if morning > 1 { ask_for_morning(tab, "{morning}") }
  tab.click("Pause")
  tab.type("Time of morning", "{minute}")
  let_everyone_land()
  tab
}

pub fn on_a_desktop(minute: Int, morning: Int = 1) -> BrowserTab {
  tab = paused_at(minute, morning: morning)
  tab.resize(1440, 900)
  tab
}

pub fn ask_for_morning(tab: BrowserTab, entry: Str) {
  tab.type("Go to morning", entry)
  tab.click("Go")
}

pub fn paused_phone() -> BrowserTab {
  tab = open_blank_tab()
  tab.add_touch_screen()
  tab.resize(390, 800)
  tab.set_reduced_motion(true)
  tab.visit("/")
  tab.set_frame_rate(5)
  tab
}

// Follows the first whom the finder lists.
pub fn follow_by_name(tab: BrowserTab, wanted: Str) {
  tab.type("Find a player", wanted)
  tab.press("enter")
}

pub fn let_everyone_land() { wait(4s) }

// The spot is in the picture's own coordinates.
pub fn point_to(tab: BrowserTab, spot: Point) { tab.point_at(css(".stage"), spot.x, spot.y) }

pub fn text_of(tab: BrowserTab, selector: Str) -> Text { tab.texts(css(selector)).join(" | ") }

pub fn minute_on_slider(tab: BrowserTab) -> Int {
  tab.value("Time of morning").to_int() else panic("the slider has no minute")
}

pub fn formation_of(tab: BrowserTab) -> Text { text_of(tab, "[role=tab][aria-selected=true]") }

pub fn clock_and_formation(tab: BrowserTab) -> Text {
  "{text_of(tab, ".clock *")} | {formation_of(tab)}"
}

// The rings, the card and its button.
pub fn focus_of(tab: BrowserTab) -> Text { text_of(tab, ".marker, #card h2, .about button") }

// A player's spot, pose and wings, and their ribbon if they have one.
pub fn marks_of(tab: BrowserTab, player: Player) -> List<Text?> {
  parts = ["", ".pose", ".waiting-wing", ".drinking-wing"]
  marks = parts.map(part => tab.attribute(css("#player-{player} {part}"), "transform"))
  ribbon = css("#ribbon-{player}")
  if tab.count(ribbon) == 0 { marks } else { marks + [tab.attribute(ribbon, "d")] }
}

// The numbers in a path or a transform.
pub fn numbers_in(tab: BrowserTab, selector: Str, attribute: Str) -> List<F64> {
  text = tab.attribute(css(selector), attribute) else panic("{selector} has no {attribute}")
  text.replace("(", " ").replace(")", " ").words().list().filter_map(word => word.to_float())
}

pub fn spot_of(tab: BrowserTab, player: Int) -> Point {
  numbers = numbers_in(tab, "#player-{player}", "transform")
  Point(numbers[0], numbers[1])
}

// The area of a wing, counting one minute's as 1. It's negative for a wing on the left.
pub fn area_of(tab: BrowserTab, selector: Str) -> Int {
  numbers = numbers_in(tab, selector, "transform")
  (numbers[2] * numbers[3] / (0.048 * 0.048)).round().to_int_clamped()
}

// How far an element is turned, in degrees clockwise.
pub fn tilt_of(tab: BrowserTab, selector: Str) -> F64 {
  transform = tab.attribute(css(selector), "transform") else panic("{selector} has no transform")
  rest = transform.cut_text("rotate(").1 else panic("{selector} isn't turned")
  rest.cut(')').0.to_float() else panic("{selector} has no angle")
}

// Whether an element's style gives a player's color. This needs Chromium, which respells it.
pub fn wears_color(tab: BrowserTab, selector: Str, player: Player) -> Bool {
  style = tab.attribute(css(selector), "style") else panic("{selector} has no style")
  hex = "{color(player)}"
  channels = [1, 3, 5].filter_map(at => hex[at..at + 2].parse_digits(16)).map(level => "{level}")
  style.contains("rgb({channels.join(", ")})")
}
