// One owner mustn't be able to pile up so much that the staff's lists stop loading.
import server/scenarios
import ./cast { Cast }
import ./desk
import ./main { play }
import ./repairs

with scenarios

test "an owner who keeps reporting can't bury the board" {
  play(() => {
    cast = Cast()
    for _ in 0..60 {
      _ = cast.ann.post_call(Server.repairs.report(cast.washer, "Again."))
    }

    expect cast.tom.send(Server.desk.board()).repairs.size == 20
  })
}
