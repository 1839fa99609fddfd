// What every form has to do.
import test_tabs { css, open_tab }

with test_tabs

// Each is a button that opens a form, and one of that form's fields.
const fields: [(Str, Str)] = [
  ("Add a way to get Gold", "Item paid 1"),
  ("Edit Buy ore", "Count gained 1"),
  ("Edit Buy ore", "Name"),
  ("Edit Buy ore", "Daily limit, in batches"),
  ("New item", "Name"),
  ("Edit Gold", "Name"),
  ("Edit Gold", "Icon"),
]

test "what's typed in any field is only lost if the designer agrees" {
  set_time_limit(300s)
  (opener, field) = each(fields)
  tab = open_tab("/")
  tab.click(opener)
  tab.type(field, "7")
  tab.press("escape")
  tab.click("Keep editing")
  expect tab.value(field) == "7"
  tab.press("escape")
  tab.click("Discard")
  expect tab.count(css("dialog")) == 0 and tab.is_disabled("Undo")

  tab.click(opener)
  tab.type(field, "7")
  tab.reload()
  expect tab.browser_messages() == ["Leave site?"]
}

test "nothing is asked of a form that's untouched, or saved" {
  set_time_limit(300s)
  (opener, field) = each(fields)
  tab = open_tab("/")
  tab.click(opener)
  tab.press("escape")
  expect tab.count(css("dialog")) == 0

  tab.click(opener)
  tab.type(field, "7")
  tab.click("Save")
  tab.click("Edit {tab.texts(css("h1"))[0]}")
  tab.reload()
  expect tab.browser_messages().is_empty()
}

test "each form says just what saving would do to another tab's work" {
  set_time_limit(300s)
  (noun, name) = each(("item", "Gold"), ("exchange", "Buy ore"))
  (tab, other) = (open_tab("/"), open_tab("/?item=1"))
  tab.click("Edit {name}")
  other.click("Edit Buy jars")
  other.click("Delete")
  expect tab.count(css("dialog .alert")) == 0

  other.click("Edit {name}")
  other.type("Name", "Theirs")
  other.click("Save")
  expect tab.texts(css("dialog .alert"))
    == ["Another tab has changed this {noun}. Saving will replace its “Theirs”."]

  other.click("Edit Theirs")
  other.click("Delete")
  if noun == "item" { other.click("Delete them all") }
  expect tab.texts(css("dialog .alert"))
    == ["Another tab has deleted this {noun}. Saving will bring it back."]
  tab.click("Save")
  expect other.is_visible("Edit {name}")
}
