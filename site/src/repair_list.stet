// A few repairs, as an owner sees them.
import locale
import ../../share/stage { Stage }
import ../../src/summary { RepairSummary }
import ./wording { amount }

pub view StageBadge(stage: Stage) {
  <span class="badge stage stage-{stage.name}">{stage.label}</span>
}

pub view RepairList(repairs: [RepairSummary]) {
  <ul class="list repairs">
    for repair in repairs {
      <li>
        <div>
          <a class="excerpt" href="/repairs/{repair.id}">{repair.fault}</a>
          <small>"{repair.model}, reported {locale.date(repair.reported_on)}"</small>
        </div>
        if repair.to_pay is some(price) {
          <span class="number">{amount(price, repair.currency)}</span>
        }
        <StageBadge stage={repair.stage}/>
      </li>
    }
  </ul>
}
