// One owner mustn't be able to pile up so much that the staff's lists stop loading, or that
// anyone else can't write.
import calls { Seen }
import extra/data_table { Query }
import server/scenarios
import ../share/sale { Sale, washer_for }
import ../share/stage { Stage }
import ./account { joined }
import ./cast { Cast }
import ./desk
import ./main { play }
import ./repairs
import ./sales
import ./search

with scenarios

test "an owner who keeps reporting can't bury the board" {
  play(() => {
    cast = Cast()
    for _ in 0..60 {
      _ = cast.ann.post_call(Server.repairs.report(cast.washer, "Again."))
    }

    expect cast.tom.send(Server.desk.board()).repairs.size == 20
  })
}

// The owner tries a dozen reports. Some days then pass, with a restart.
data Burst { cancels_each: Bool, days_after: Pause }
type Pause = Int where 0 <= it <= 40
type Bursts = List<Burst> where 2 <= it.size <= 4

test "however an owner goes about it, the desk takes just 20 reports in 30 days" (bursts: Bursts) {
  set_time_limit(5m)
  play(() => {
    var cast = Cast(), today = 0, days_taken = List<Int>()
    for burst in bursts {
      for _ in 0..12 {
        if days_taken.count(day => today - day < 30) == 20 {
          expect cast.report() fails e and e.kind is :invalid
          continue
        }

        id = cast.report()
        days_taken.push(today)
        if burst.cancels_each {
          cast.ann.send(Server.repairs.cancel(id, Seen.of(Stage.reported), Seen.of(0), ""))
        }
      }

      cast.let_days_pass(burst.days_after)
      today += burst.days_after
    }

    expect cast.tom.send(Server.search.repairs(Query {})).total == days_taken.size
  })
}

test "the limit holds back neither the staff nor a landlord with many appliances" {
  play(() => {
    cast = Cast()
    for _ in 0..20 { _ = cast.report() }
    _ = cast.cleo.send(Server.repairs.report(cast.washer, "She phoned."))
    for flat in 0..25 {
      washer = cast.cleo.send(Server.sales.record(Sale { ..washer_for("ann"), serial: "{flat}" }))
      _ = cast.ann.send(Server.repairs.report(washer, "It leaks."))
    }

    expect cast.ann.send(Server.repairs.mine_open()).size == 46
  })
}

test "an owner's 200 messages leave room for the staff, and for the next owner" {
  set_time_limit(2m)
  play(() => {
    cast = Cast()
    writing = Server.repairs.send_message(cast.report(), "Hello?")
    for _ in 0..200 { cast.ann.send(writing) }
    expect cast.ann.send(writing) fails e and e.message.contains("no room")
    cast.tom.send(writing)
    cast.cleo.send(writing)
    cast.move_to("bo")
    joined("bo").send(writing)
  })
}
