// Helpers that work the page in a browser tab, and read it back.
import test_tabs { BrowserTab, css }

pub fn start_with(tab: BrowserTab, style: Str, text: Str) {
  for step in [style, "Clear"] { tab.click(step) }
  tab.paste("Text", text)
}

// Puts the caret after `head`, and presses these keys.
pub fn press_after(tab: BrowserTab, head: Str, keys: Str) {
  shown = tab.value("Text")
  expect shown.starts_with(head)
  tab.press_in("Text", "ctrl+end")
  for _ in head.char_count()..shown.char_count() { tab.press("left") }
  for key in keys.split(' ') { tab.press(key) }
}

pub fn listed(tab: BrowserTab) -> List<Text> { tab.texts(css(".queries strong")) }

// Goes to the end of the text, and types there.
pub fn type_on(tab: BrowserTab, keys: Str) {
  tab.press_in("Text", "ctrl+end")
  press_each(tab, keys)
}

// A | is Left and then Right.
pub fn press_each(tab: BrowserTab, keys: Str) {
  for key in keys.chars {
    match key {
      '|' => for arrow in ["left", "right"] { tab.press(arrow) }
      ' ' => tab.press("space")
      '\n' => tab.press("enter")
      else => tab.press("{key}")
    }
  }
}

// An unbreakable space is written as ~.
pub fn shown(tab: BrowserTab) -> Text { tab.value("Text").replace("\u{a0}", "~") }

// Clicks the last character of one of the highlights that this selector finds.
pub fn click_on(tab: BrowserTab, highlight: Str, index: Int) {
  (field, box) = (tab.bounding_box("Text"), tab.bounding_boxes(css(highlight))[index])
  tab.point_at("Text", box.x + box.width - 1.0 - field.x, box.y + 10.0 - field.y)
  tab.pointer_down()
  tab.pointer_up()
}
