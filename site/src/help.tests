import test_tabs { css }
import ./player { open_pool, text_of }
import ./rules/eight_shapes

with test_tabs

test "keys don't reach the game while the rules are open" {
  tab = open_pool(eight_shapes.winning(2))
  tab.click("How to play")
  expect tab.is_visible("Back to the pool")
  tab.press("u")
  tab.press("escape")
  expect not tab.is_visible("Back to the pool") and text_of(tab, "#tide") == "2 of 24"
}

test "the rules tell of Redo, and list its key" {
  tab = open_pool(eight_shapes.unplayed)
  tab.click("How to play")
  expect tab.has_text(css("dialog p"), "Redo, or Shift+U, brings them back")
  tab.click("All the keys")
  expect tab.has_text(css("dialog dl"), "Redo")
}

test "the rules tell of looking ahead, the outlines and the marks, and list their keys" {
  tab = open_pool(eight_shapes.unplayed)
  tab.click("How to play")
  for words in [
    "covers 8 tides", "F and Shift+F", "white outline", "within 4 tides", "heart", "triangle",
  ] {
    expect tab.has_text(css("dialog"), words)
  }

  tab.click("All the keys")
  for label in ["Look a tide ahead", "Look a tide back", "Marks off or on"] {
    expect tab.has_text(css("dialog dl"), label)
  }
}
