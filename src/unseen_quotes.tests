// No button counts for a quote that has replaced the one that the person was reading.
import calls { Edit, Seen }
import test_tabs { BrowserTab, css }
import server/scenarios { becomes_true, wait }
import ../share/stage { Stage }
import ./account { signed_in }
import ./answers
import ./cast { Cast, out_of_warranty }
import ./main { play }

with scenarios

table Decision  | who: Str | button: Str           | confirmation: Str?  | before: Stage | after: Stage {
  accept        | "ann"    | "Accept the quote"    | none                | :quoted       | :accepted
  decline       | "ann"    | "Decline"             | "Decline the quote" | :quoted       | :declined
  owner_cancels | "ann"    | "Cancel the repair"   | "Yes, cancel it"    | :quoted       | :canceled
  clerk_cancels | "cleo"   | "Cancel the repair"   | "Yes, cancel it"    | :accepted     | :canceled
  complete      | "tom"    | "Complete the repair" | "Yes, it's done"    | :accepted     | :completed
}

// How the page hears of the new quote.
type News = at_once | with_own_message | after_the_press

test "a new quote stops the next press and no more, however it arrives" with test_tabs {
  set_time_limit(5m)
  (decision, news) = (each(Decision.all), each(News.all))
  play(() => {
    cast = Cast()
    is_accepted = decision.before is :accepted
    id = if is_accepted { cast.accepted(["Drain pump"]) } else { cast.quoted(["Drain pump"]) }
    tab = signed_in(decision.who).open_tab("/repairs/{id}")
    if news is :with_own_message {
      tab.type("Message", "Hello.")
      tab.set_network(:late_request(5s))
      tab.click("Send")
    }

    if news is :after_the_press {
      tab.set_network(:late_request(5s))
      press(tab, decision)
    }

    cast.quote(id, ["Motor"])
    if is_accepted { cast.ann.send(Server.answers.accept(id, Seen.of(2))) }
    wait(10s)
    if news is not :after_the_press { press(tab, decision) }
    expect cast.stage(id) == decision.before and tab.has_text(css("body"), "has changed since")

    tab.click(decision.confirmation else decision.button)
    expect cast.stage(id) == decision.after
  })
}

fn press(tab: BrowserTab, decision: Decision) {
  tab.click(decision.button)
  if decision.confirmation is some(label) { tab.click(label) }
}

test "a first quote replaces nothing, so it stops no press" with test_tabs {
  play(() => {
    cast = Cast()
    id = cast.report()
    tab = cast.ann.open_tab("/repairs/{id}")
    cast.quote(id, ["Motor"])
    wait(10s)
    tab.click("Accept the quote")
    expect cast.stage(id) is :accepted
  })
}

// ## After Back

const quote_has_changed = "The quote has changed since you saw it."

fn Decision.quote(self, cast: Cast, id: Str, part_name: Str) {
  cast.quote(id, [part_name])
  @answer(cast, id)
}

// Ann accepts the latest quote, if this is a decision about an accepted one.
fn Decision.answer(self, cast: Cast, id: Str) {
  if @before is :accepted {
    version = cast.ann.send(Server.repairs.one(id)).quotes.size
    cast.ann.send(Server.answers.accept(id, Seen.of(version)))
  }
}

fn total_on(tab: BrowserTab) -> Text { tab.texts(css(".total dd")).join(" ") }

// Back has shown a pump, and a motor has replaced it. The tab hasn't heard, since its connection is
// down or slow.
fn back_at_replaced_quote(decision: Decision, is_offline: Bool) -> (Cast, Text, BrowserTab) {
  cast = out_of_warranty()
  id = cast.report()
  decision.quote(cast, id, "Drain pump")
  tab = signed_in(decision.who).open_tab("/repairs/{id}")
  tab.click("Norda W8")
  if is_offline {
    tab.set_network(:offline)
    tab.back()
    decision.quote(cast, id, "Motor")
  } else {
    decision.quote(cast, id, "Motor")
    tab.set_network(:late_reply(5s), only: "/repairs/one")
    tab.back()
  }

  expect becomes_true(10s, () => total_on(tab) == "$184.00")
  (cast, id, tab)
}

test "a quote that replaces the one that Back showed stops the next press" with test_tabs {
  set_time_limit(5m)
  (decision, is_offline) = (each(Decision.all), each(true, false))
  play(() => {
    (cast, id, tab) = back_at_replaced_quote(decision, is_offline)
    if is_offline { tab.set_network(:ok) }
    expect becomes_true(1m, () => total_on(tab) == "$330.00")
    wait(1s)

    press(tab, decision)
    expect cast.stage(id) == decision.before and tab.has_text(css("body"), quote_has_changed)
    expect cast.fitted().is_empty()
    tab.click(decision.confirmation else decision.button)
    expect cast.stage(id) == decision.after
    expect cast.fitted().has("Motor") == (decision is :complete)
  })
}

test "a tab that's opened after the new quote stops no press" with test_tabs {
  play(() => {
    cast = out_of_warranty()
    id = cast.quoted(["Drain pump"])
    cast.ann.open_tab("/repairs/{id}").click("Norda W8")
    cast.quote(id, ["Motor"])
    cast.ann.open_tab("/repairs/{id}").click("Accept the quote")
    expect cast.quote_status(id) == "quote 2 accepted at 330.00"
  })
}

test "a press that's on its way as the screen starts over is stopped, and no more" with test_tabs {
  set_time_limit(5m)
  (decision, is_offline) = (each(Decision.all), each(true, false))
  play(() => {
    (cast, id, tab) = back_at_replaced_quote(decision, is_offline)
    press(tab, decision)
    if is_offline { tab.set_network(:ok) }
    wait(20s)
    expect cast.stage(id) == decision.before and tab.has_text(css("body"), quote_has_changed)
    expect total_on(tab) == "$330.00"

    is_asking = decision.confirmation is some(label) and tab.is_visible(label)
    if is_asking { tab.click(decision.confirmation else never) } else { press(tab, decision) }
    expect cast.stage(id) == decision.after
  })
}

test "someone who has been told isn't stopped again after a link, until the next quote"
    with test_tabs {
  is_replaced_again = each(false, true)
  play(() => {
    cast = out_of_warranty()
    id = cast.quoted(["Drain pump"])
    tab = cast.ann.open_tab("/repairs/{id}")
    cast.quote(id, ["Motor"])
    wait(10s)
    tab.click("Accept the quote")
    tab.click("Norda W8")
    if is_replaced_again { cast.quote(id, ["Door seal"]) }
    tab.back()
    wait(10s)
    tab.click("Accept the quote")
    expect cast.stage(id) == if is_replaced_again { Stage.quoted } else { Stage.accepted }
  })
}

test "quotes that came and went while the person was elsewhere stop no press" with test_tabs {
  play(() => {
    cast = out_of_warranty()
    id = cast.report()
    tab = cast.ann.open_tab("/repairs/{id}")
    tab.click("Norda W8")
    cast.quote(id, ["Drain pump"])
    cast.quote(id, ["Motor"])
    wait(10s)
    tab.click("It won't drain.")
    tab.click("Accept the quote")
    expect cast.quote_status(id) == "quote 2 accepted at 330.00"
  })
}

test "a technician isn't stopped by their own revision, but is by one that follows it"
    with test_tabs {
  is_replaced = each(false, true)
  play(() => {
    cast = out_of_warranty()
    id = cast.accepted(["Drain pump"])
    tab = cast.tom.open_tab("/repairs/{id}")
    tab.click("Revise the quote")
    tab.type("Price of Drain pump", "70")
    tab.set_network(:late_reply(5s))
    tab.click("Send the quote")
    if is_replaced { cast.quote(id, ["Motor"]) }
    wait(10s)
    Decision.complete.answer(cast, id)
    wait(10s)
    press(tab, :complete)
    expect cast.stage(id) == if is_replaced { Stage.accepted } else { Stage.completed }
  })
}

test "sending a colleague's revision untouched doesn't count as knowing of it" with test_tabs {
  play(() => {
    cast = out_of_warranty()
    id = cast.accepted(["Drain pump"])
    tab = cast.tom.open_tab("/repairs/{id}/quote")
    Decision.complete.quote(cast, id, "Motor")
    wait(10s)
    tab.click("Send the quote")
    press(tab, :complete)
    expect cast.stage(id) is :accepted and tab.has_text(css("body"), quote_has_changed)
  })
}

// ## However the person moves about

type Move =
  | follow_link
  | look_at_editor
  | back(is_slow: Bool)
  | forward(is_slow: Bool)
  | new_quote
  | switch_connection
  | wait_a_while

type Moves = List<Move> where it.size <= 6

// Every quote has its own total, so `totals` says which ones the tab has shown. `place` and
// `last_place` are in the tab's history.
data Visit {
  cast: Cast,
  id: Text,
  decision: Decision,
  tab: BrowserTab,
  totals: Set<Text> = Set(),
  is_offline: Bool = false,
  place: Int = 0,
  last_place: Int = 0,
}

fn Visit.look(edit self) {
  for total in @tab.texts(css(".total dd")) { _ = @totals.add(total) }
}

fn Visit.go(edit self, target: Str) {
  wait(1s)
  @tab.click(target)
  @place += 1
  @last_place = @place
  @look()
}

fn Visit.is_at_repair(self) -> Bool { @tab.address() == "/repairs/{@id}" }

fn Visit.follow_link(edit self) {
  if @is_at_repair() { return @go("Norda W8") }
  @go(if @tab.is_visible("Send the quote") { "Cancel" } else { "It won't drain." })
}

fn Visit.travel(edit self, places: Int, is_slow: Bool) {
  if not (0 <= @place + places <= @last_place) { return }
  if is_slow and not @is_offline {
    @tab.set_network(:late_reply(1s), only: "/_calls/", optional: true)
  }

  if places < 0 { @tab.back() } else { @tab.forward() }
  @place += places
  @look()
  wait(2s)
}

fn Visit.send_new_quote(self) {
  was = @cast.tom.send(Server.workshop.worksheet(@id)).work
  var now = @cast.work(["Motor"])
  now.parts[0].price = was.parts[0].price + 1
  _ = @cast.tom.send(Server.workshop.send_quote(@id, Edit.of(was, now)))
  @decision.answer(@cast, @id)
}

fn Visit.make(edit self, move: Move) {
  match move {
    :follow_link => if not @is_offline { @follow_link() }
    :look_at_editor => if not @is_offline and @tab.is_visible("Revise the quote") {
      @go("Revise the quote")
    }
    :back(is_slow) => @travel(-1, is_slow)
    :forward(is_slow) => @travel(1, is_slow)
    :new_quote => @send_new_quote()
    :switch_connection => {
      @is_offline = not @is_offline
      @tab.set_network(if @is_offline { :offline } else { :ok })
    }
    :wait_a_while => wait(10s)
  }

  @look()
}

// Leaves the tab online, and showing the latest quote on the repair's screen.
fn Visit.settle(edit self) {
  if @is_offline { @make(:switch_connection) }
  @make(:wait_a_while)
  if not @is_at_repair() { @follow_link() }
}

type Start = at_repair | at_appliance | at_editor

test "a press is stopped once if the tab has shown an earlier quote, and otherwise counts" (
  decision: Decision,
  start: Start,
  before: Moves,
  after: Moves,
) with test_tabs {
  set_time_limit(5m)
  play(() => {
    cast = out_of_warranty()
    id = cast.report()
    decision.quote(cast, id, "Drain pump")
    tab = signed_in(decision.who).open_tab(match start {
      :at_editor if decision.who == "tom" => "/repairs/{id}/quote"
      :at_appliance => "/appliances/{cast.washer}"
      else => "/repairs/{id}"
    })

    var visit = Visit { cast, id, decision, tab }
    visit.look()
    for move in before + [Move.new_quote] + after { visit.make(move) }
    visit.settle()

    press(tab, decision)
    if visit.totals.size > 1 {
      expect cast.stage(id) == decision.before and tab.has_text(css("body"), "has changed since")
      tab.click(decision.confirmation else decision.button)
    }

    expect cast.stage(id) == decision.after
  })
}
