// However an appliance changes hands, each owner is sent just what was written while it was theirs.
import calls { Edit, Seen }
import server/scenarios { Reply, TestClient, move_clock }
import server/two_worlds
import ../share/sale { Sale, washer_for }
import ../share/stage { Stage }
import ./account { joined }
import ./answers
import ./appliances
import ./cast { Cast }
import ./main { play }
import ./repairs
import ./workshop

with scenarios

// Tom is the technician, so he may read everything.
type Owner = ann | bo | tom

// Each of these is followed by a correction, which leaves the washer with `next`.
type Deed = nothing | report | owner_writes | clerk_writes | decline | cancel | complete
data Turn { deed: Deed, next: Owner, sets_clock_back: Bool }
type Turns = List<Turn> where 3 <= it.size <= 8

// Something that was written, and whose the washer was then.
data Words { text: Text, owner: Owner }

data Story { cast: Cast, bo: TestClient, owner: Owner = :ann, words: List<Words> = [] }

fn Story.client(self) -> TestClient {
  match @owner {
    :ann => @cast.ann
    :bo => @bo
    :tom => @cast.tom
  }
}

fn Story.new_words(edit self) -> Text {
  text = "Secret {@words.size}."
  @words.push(Words { text, owner: @owner })
  text
}

// Returns the id of the newest repair, after reporting one if that has ended.
fn Story.open_repair(edit self) -> Text {
  client = @client()
  if client.send(Server.repairs.mine_open()).first() is some(open) { return open.id }
  fault = @new_words()
  client.send(Server.repairs.report(@cast.washer, fault))
}

fn Story.act(edit self, deed: Deed) {
  if deed is :nothing { return }
  (id, client, text) = (@open_repair(), @client(), @new_words())
  if deed is :decline | :complete { @cast.quote(id, ["Motor"]) }
  shown = client.send(Server.repairs.one(id))
  version = Seen.of(Int(shown.quotes.size))
  match deed {
    :nothing | :report => _ = @cast.cleo.send(Server.repairs.report(@cast.washer, text))
    :decline if shown.stage is :quoted => client.send(Server.answers.decline(id, version, text))
    :owner_writes | :decline => client.send(Server.repairs.send_message(id, text))
    :clerk_writes => @cast.cleo.send(Server.repairs.send_message(id, text))
    :cancel => client.send(Server.repairs.cancel(id, Seen.of(shown.stage), version, text))
    :complete => {
      client.send(Server.answers.accept(id, version))
      @cast.tom.send(Server.workshop.complete(id, version, text))
    }
  }
}

fn Story.all_sent_to(self, client: TestClient) -> Text {
  var sent = client.post_call(Server.repairs.mine_open()).body
    + client.post_call(Server.repairs.of_appliance(@cast.washer)).body
    + client.post_call(Server.appliances.one(@cast.washer)).body
  for repair in client.send(Server.repairs.of_appliance(@cast.washer)) {
    sent += client.post_call(Server.repairs.one(repair.id)).body
  }

  sent
}

fn Story.check(self) {
  (to_owner, to_clerk) = (@all_sent_to(@client()), @all_sent_to(@cast.cleo))
  for words in @words {
    expect to_owner.contains(words.text) == (words.owner == @owner or @owner is :tom)
    expect to_clerk.contains(words.text)
  }

  if @owner is :ann { expect not to_owner.contains(`"bo"`) }
  if @owner is :bo { expect not to_owner.contains(`"ann"`) }
  expect not to_clerk.contains("nother owner")
}

fn play_turns(turns: [Turn]) {
  play(() => {
    var story = Story { cast: Cast(), bo: joined("bo") }
    for i, turn in turns {
      story.act(turn.deed)
      if turn.sets_clock_back { move_clock(-5m) }
      story.cast.correct(Sale { ..washer_for(turn.next.name), serial: "W-{i}" })
      story.owner = turn.next
      story.check()
    }
  })
}

test "an owner is sent just what was written while the appliance was theirs" (turns: Turns) {
  set_time_limit(5m)
  play_turns(turns)
}

test "that holds for each kind of words, even if the clock is set back before each move" {
  set_time_limit(2m)
  deed = each(Deed.all)
  play_turns([Owner.bo, :ann, :bo].map(next => Turn { deed, next, sets_clock_back: true }))
}

// Writes `text` in every place that takes words.
fn say_everywhere(cast: Cast, text: Str) -> Reply {
  id = cast.ann.send(Server.repairs.report(cast.washer, text))
  cast.tom.send(Server.repairs.send_message(id, text))
  cast.quote(id, ["Motor"])
  cast.ann.send(Server.answers.decline(id, Seen.of(1), text))
  cast.ann.send(Server.repairs.cancel(cast.report(), Seen.of(Stage.reported), Seen.of(0), text))
  cast.tom.send(Server.workshop.complete(cast.accepted(["Motor"]), Seen.of(1), text))
  cast.ann.post_call(Server.repairs.send_message(id, text))
}

// This finds each export by itself, so it covers those that are added later.
test "no route tells the next owner what was written before" {
  set_time_limit(5m)
  two_worlds.run(play, worlds => {
    (cast, bo) = (Cast(), joined("bo"))
    _ = worlds.secretly_either(
      owner: cast.tom,
      outsiders: [copy bo],
      () => say_everywhere(cast, "Door code 4711"),
      () => say_everywhere(cast, "The key is under the mat"),
    )

    cast.move_to("bo")
    his = Cast { ..cast, ann: bo }
    _ = say_everywhere(his, "Ring twice")
  })
}
