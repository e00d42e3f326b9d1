// The two fields where a part is picked by typing never send their form.
import test_tabs { BrowserTab, css }
import server/scenarios { checkpoint, wait }
import ./appliances
import ./cast { Cast, out_of_warranty }
import ./main { play }

with scenarios

const pick_or_clear = "Pick a part from the list, or clear this text."

test "a mistyped part doesn't send the quote" with test_tabs {
  play(() => {
    cast = out_of_warranty()
    id = cast.accepted(["Drain pump"])
    wait(20s)
    (since, tab) = (checkpoint(), cast.tom.open_tab("/repairs/{id}/quote"))
    tab.click("Remove Drain pump")
    tab.click("Add a part")
    tab.press("enter")
    tab.type("Add a part", "moter")
    tab.press("enter")
    expect cast.quote_status(id) == "quote 1 accepted at 184.00"

    tab.click("Send the quote")
    wait(20s)
    expect tab.is_visible(pick_or_clear) and tab.value("Add a part") == "moter"
    expect cast.quote_status(id) == "quote 1 accepted at 184.00"
    expect since.outgoing_calls("MAIL ann@example.com").is_empty()

    tab.type("Add a part", "motor")
    tab.press("enter")
    expect not tab.is_visible(pick_or_clear)
    tab.click("Send the quote")
    expect cast.quote_status(id) == "quote 2 quoted at 330.00"
  })
}

fn new_warranty(cast: Cast) -> BrowserTab {
  tab = cast.cleo.open_tab("/appliances/{cast.washer}")
  tab.click("Add a warranty")
  tab.type("Name", "Motor guarantee")
  tab.type("Months", "120")
  tab.type("Parts", "Motor")
  tab.press("enter")
  tab
}

test "a mistyped part doesn't add the warranty" with test_tabs {
  play(() => {
    cast = out_of_warranty()
    tab = new_warranty(cast)
    tab.press("enter")
    expect cast.cleo.send(Server.appliances.one(cast.washer)).extras.is_empty()
    tab.type("Parts", "Drain pmup")
    tab.press("enter")
    tab.click("Add the warranty")
    expect cast.cleo.send(Server.appliances.one(cast.washer)).extras.is_empty()
    expect tab.is_visible(pick_or_clear)
    expect ["Name", "Months", "Parts"].map(label => tab.value(label))
      == ["Motor guarantee", "120", "Drain pmup"]

    tab.type("Parts", "")
    tab.click("Add the warranty")
    expect cast.cleo.send(Server.appliances.one(cast.washer)).extras.map(it => it.terms)
      == [cast.motor_guarantee()]
  })
}

test "an empty picker still offers every part, to the pointer and to the arrows" with test_tabs {
  (picker, is_by_pointer) = (each(Picker.all), each(false, true))
  play(() => {
    cast = out_of_warranty()
    id = cast.accepted(["Drain pump"])
    tab = if picker is :warranty { new_warranty(cast) } else { revision(cast, id) }
    tab.type(picker.field, "moter")
    tab.type(picker.field, "")
    tab.press("enter")
    if is_by_pointer {
      tab.click(picker.field)
      tab.click(css("[role=option]", text: "Control board"))
    } else {
      tab.press("down")
      tab.press("enter")
    }

    tab.click(picker.button)
    if picker is :warranty {
      expect cast.cleo.send(Server.appliances.one(cast.washer)).extras.map(it => it.terms.scope)
        == [cast.chosen(["Control board", "Motor"])]
    } else {
      expect cast.quote_status(id) == "quote 2 quoted at 285.00"
    }
  })
}

test "text that's left in the picker doesn't hold up a warranty for all parts" with test_tabs {
  play(() => {
    cast = out_of_warranty()
    tab = new_warranty(cast)
    tab.type("Parts", "Drain pmup")
    tab.type("What it covers", "All parts")
    tab.click("Add the warranty")
    expect cast.cleo.send(Server.appliances.one(cast.washer)).extras.map(it => it.terms.scope)
      == [:all_parts]
  })
}

test "Shift and Enter in an empty picker doesn't send its form either" with test_tabs {
  picker = each(Picker.all)
  play(() => {
    cast = out_of_warranty()
    id = cast.accepted(["Drain pump"])
    tab = if picker is :warranty { new_warranty(cast) } else { revision(cast, id) }
    tab.press_in(picker.field, "shift+enter")
    expect not is_saved(cast, id)
  })
}

// ## Whatever is typed and pressed

table Picker | field: Str   | other_field: Str | button: Str {
  quote      | "Add a part" | "Task 1"         | "Send the quote"
  warranty   | "Parts"      | "Months"         | "Add the warranty"
}

table Typing | text: Str {
  nothing    | ""
  space      | " "
  typo       | "moter"
  prefix     | "door"
}

table Key     | combination: Str {
  enter       | "enter"
  shift_enter | "shift+enter"
  ctrl_enter  | "ctrl+enter"
  down        | "down"
  escape      | "escape"
}

type Touch = fill(Typing) | press(Key) | click
type Touches = List<Touch> where it.size <= 8

test "no key in a picker sends its form, which is sent just when the picker is empty" (
  picker: Picker,
  touches: Touches,
) with test_tabs {
  set_time_limit(5m)
  play(() => {
    cast = out_of_warranty()
    id = cast.accepted(["Drain pump"])
    tab = if picker is :warranty { new_warranty(cast) } else { revision(cast, id) }
    for touch in touches {
      match touch {
        :fill(typing) => tab.type(picker.field, typing.text)
        // With no list to close, Escape would close the dialog.
        :press(:escape) if tab.attribute(picker.field, "aria-expanded") != "true" => {}
        :press(key) => tab.press_in(picker.field, key.combination)
        :click => tab.click(picker.field)
      }

      expect not is_saved(cast, id)
    }

    text = tab.value(picker.field)
    if not text.is_empty() {
      tab.press_in(picker.other_field, "enter")
      tab.press_in(picker.button, "enter")
      expect not is_saved(cast, id) and tab.is_visible(pick_or_clear)
      expect tab.value(picker.field) == text
      tab.type(picker.field, "")
    }

    tab.press_in(picker.button, "enter")
    expect is_saved(cast, id)
  })
}

fn revision(cast: Cast, id: Str) -> BrowserTab {
  tab = cast.tom.open_tab("/repairs/{id}/quote")
  tab.click("Remove Drain pump")
  tab
}

fn is_saved(cast: Cast, id: Str) -> Bool {
  cast.stage(id) is not :accepted
    or not cast.cleo.send(Server.appliances.one(cast.washer)).extras.is_empty()
}
