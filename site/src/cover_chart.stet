// An appliance's warranties, as bars along one calendar.
import locale
import time { Date }
import ../../share/cover { Fitting, Warranty, covers }
import ../../share/sale { Sale }

// One thing that has cover of its own. `longest` is the warranty that decides when that ends, and
// `newest` is the one that its last fitting started.
pub data Track {
  label: Text,
  note: Text,
  longest: Warranty?,
  newest: Warranty? = none,
  bars: List<Warranty>,
}

pub fn tracks(sale: Sale, fittings: [Fitting]) -> List<Track> {
  var all: List<Track> = [
    sale_track("Labor", sale.labor_months, cover.for_labor(sale)),
    sale_track("Original parts", sale.parts_months, cover.for_all_parts(sale)),
  ]

  var latest = Map<Text, Fitting>()
  for fitting in fittings { latest[fitting.part_id] = fitting }
  for _, fitting in latest { all.push(part_track(sale, fittings, fitting)) }
  all
}

fn sale_track(label: Str, months: Int, warranty: Warranty?) -> Track {
  given = warranty else return Track { label, note: "", longest: none, bars: [] }
  note = "{months.with_noun("month", "months")} from the sale"
  Track { label, note, longest: given, bars: [given] }
}

fn part_track(sale: Sale, fittings: [Fitting], latest: Fitting) -> Track {
  var bars = fittings.filter(it => it.part_id == latest.part_id).map(it => it.warranty())
  times = if bars.size > 1 { "{bars.size} times, last " } else { "" }
  if cover.for_all_parts(sale) is some(original) { bars.insert(0, original) }
  Track {
    label: latest.name,
    note: "Replaced {times}on {locale.date(latest.fitted_on)}",
    longest: cover.for_part(sale, fittings, latest.part_id),
    newest: latest.warranty(),
    bars,
  }
}

// The days that the chart spans, including both ends.
data Span { first: Date, last: Date }

// How far across the chart a day begins, in percent.
fn Span.start_of(self, day: Date) -> F64 { @share(time.days_between(@first, day)) }

fn Span.width_of(self, bar: Warranty) -> F64 {
  @share(time.days_between(bar.first_day, bar.last_day) + 1)
}

fn Span.share(self, days: Int) -> F64 {
  100.0 * F64(days) / F64(time.days_between(@first, @last) + 1)
}

// The New Year's Days to mark, thinned out so that their labels fit on a phone.
fn Span.new_years(self) -> List<Date> {
  step = max(1, (@last.year - @first.year).ceil_div(6))
  var days = List<Date>()
  for year in @first.year + 1..=@last.year {
    if year % step == 0 { days.push(Date { year, month: 1, day: 1 }) }
  }

  days
}

pub view CoverChart(sale: Sale, fittings: [Fitting], today: Date) {
  live rows = tracks(sale, fittings)
  live last_day = @rows.filter_map(row => row.longest?.last_day).max() else today
  live span = Span { first: min(sale.sold_on, today), last: max(@last_day, today) }

  <div class="chart">
    <div class="axis" aria-hidden="true">
      <span class="today-label" style.left="{@span.start_of(today)}%">"Today"</span>
    </div>
    for i, row in @rows key i {
      <div class="track">
        <div class="track-name">
          <strong>{row.label}</strong>
          <small>{row.note}</small>
          if row.newest is some(own) and own.last_day != row.longest?.last_day {
            <small>"Own warranty through {locale.date(own.last_day)}"</small>
          }
        </div>
        <div class="lane" aria-hidden="true">
          for j, bar in row.bars key j {
            <span
              class="bar"
              class.own={bar.source is :fitting}
              class.ended={not covers(bar, today)}
              style.left="{@span.start_of(bar.first_day)}%"
              style.width="{@span.width_of(bar)}%"
            ></span>
          }
          <span class="today" style.left="{@span.start_of(today)}%"></span>
        </div>
        <CoverStatus warranty={row.longest} today={today}/>
      </div>
    }
    <div class="axis" aria-hidden="true">
      for day in @span.new_years() key day.year {
        <span class="year" style.left="{@span.start_of(day)}%">"{day.year}"</span>
      }
    </div>
    <p class="legend" aria-hidden="true">
      <span><i class="swatch"></i>"From the sale"</span>
      <span><i class="swatch own"></i>"A fitted part's own"</span>
      <span><i class="swatch ended"></i>"Ended"</span>
    </p>
  </div>
}

pub view CoverStatus(warranty: Warranty?, today: Date) {
  <span class="status" class.success={covers(warranty, today)}>
    match warranty {
      some(running) if covers(running, today) => "Covered through {locale.date(running.last_day)}"
      some(ended) => "Ended {locale.date(ended.last_day)}"
      none => "No warranty"
    }
  </span>
}
