// The staff's open repairs, in a column for each stage.
import time { Date }
import ../../share/stage { Stage }
import ../../src/desk
import ../../src/summary { RepairSummary }
import ./wording { amount }

pub view Board() {
  live loaded = Server.desk.board()

  board = @loaded else return

  <div class="board">
    for stage in Stage.all if stage.is_open {
      repairs = board.repairs.filter(repair => repair.stage == stage)
      <div class="lane stage-{stage.name}">
        <h2>"{stage.label} " <span class="count">"{repairs.size}"</span></h2>
        if repairs.is_empty() { <p class="muted">"None"</p> }
        for repair in repairs { <Ticket repair={repair} today={board.today}/> }
      </div>
    }
  </div>
}

view Ticket(repair: RepairSummary, today: Date) {
  live days = time.days_between(repair.reported_on, today)

  <article class="card ticket">
    <h3><a class="whole-card" href="/repairs/{repair.id}">{repair.model}</a></h3>
    <small>{repair.owner}</small>
    <p class="excerpt">{repair.fault}</p>
    if repair.owner_wrote_last { <span class="badge warning">"Message to answer"</span> }
    <div class="foot">
      <small class="age">
        if @days <= 0 { "Today" } else { "{@days.with_noun("day", "days")} ago" }
      </small>
      if repair.to_pay is some(price) {
        <strong>
          if price == 0 { "Nothing to pay" } else { "{amount(price, repair.currency)} to pay" }
        </strong>
      }
    </div>
  </article>
}
