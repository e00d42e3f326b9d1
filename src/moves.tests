// Whoever loses an appliance by another's hand is mailed, once for each time.
import calls { Edit }
import server/scenarios { checkpoint, power_loss, set_peer, start, wait }
import ../share/sale { Sale, washer_for }
import ./cast { Cast, losses }
import ./corrections
import ./main { play }
import ./people { invited }

with scenarios

// Cleo and Dee are clerks, and Bo has no account.
type Address = ann | bo | cleo | dee
type Trouble = nothing | mail_goes_down | mail_comes_back | power_fails
data Move { is_by_dee: Bool, to: Address, before: Trouble }
type Moves = List<Move> where 3 <= it.size <= 8

test "each address gets a mail for each move that someone else made away from it" (moves: Moves) {
  set_time_limit(5m)
  play(() => {
    (cast, (dee, _)) = (Cast(), invited("dee", :clerk))
    since = checkpoint()
    var owner = Address.ann, owed = List<Address>()
    for i, move in moves {
      match move.before {
        :nothing => {}
        :mail_goes_down => set_peer("smtp", :down, optional: true)
        :mail_comes_back => set_peer("smtp", :ok, optional: true)
        :power_fails => {
          wait(20s)  // A mail that's being handed over may arrive twice.
          power_loss()
          start([])
        }
      }

      (clerk, mover) = if move.is_by_dee {
        (copy dee, Address.dee)
      } else {
        (copy cast.cleo, Address.cleo)
      }

      change = Edit.of(cast.sale(), Sale { ..washer_for(move.to.name), serial: "W-{i}" })
      status = clerk.post_call(Server.corrections.correct_sale(cast.washer, change)).status()
      if move.to == mover and owner != mover {
        expect status == 403
        continue
      }

      expect status == 200
      if owner != move.to and owner != mover { owed.push(owner) }
      owner = move.to
    }

    set_peer("smtp", :ok, optional: true)
    wait(15m)
    for address in Address.all {
      expect losses(since, address.name).size == owed.count(it => it == address)
    }
  })
}
