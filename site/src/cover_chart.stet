// An appliance's warranties, as bars along one calendar.
import locale
import time { Date }
import ../../share/cover { Fitting, Warranty }
import ../../share/extra { Target }
import ../../share/outlook { Outlook }
import ../../src/appliances { ShownAppliance }
import ./wording

// One thing that has cover of its own. `bars` are the sale's warranty and its fittings', and
// `newest` is the one that its last fitting started.
pub data Track {
  label: Text,
  note: Text = "",
  outlook: Outlook,
  newest: Warranty? = none,
  bars: List<Warranty> = [],
  extras: List<Warranty>,
}

pub fn tracks(appliance: ShownAppliance) -> List<Track> {
  sale = appliance.sale
  (labor, parts) =
    (track(appliance, "Labor", :labor), track(appliance, "Original parts", :any_part))
  var all: List<Track> = [
    labor.with_sale(sale.labor_months, cover.for_labor(sale)),
    parts.with_sale(sale.parts_months, cover.for_all_parts(sale)),
  ]

  // A part that's both fitted and chosen has one track, under the name that its extra shows.
  var names = Map<Text, Text>()
  for fitting in appliance.fittings { names[fitting.part_id] = fitting.name }
  for part in appliance.extras.flat_map(it => it.terms.chosen_parts()) {
    names[part.part_id] = part.name
  }

  for part_id, name in names { all.push(part_track(appliance, part_id, name)) }
  all
}

fn track(appliance: ShownAppliance, label: Str, target: Target) -> Track {
  (sale, extras) = (appliance.sale, appliance.extras.map(it => it.terms))
  Track {
    label,
    outlook: outlook.of(target, sale, appliance.fittings, extras, appliance.today),
    extras: extra.warranties_for(target, extras, sale),
  }
}

fn Track.with_sale(self, months: Int, warranty: Warranty?) -> Track {
  given = warranty else return self
  Track { ..self, note: "{months.with_noun("month", "months")} from the sale", bars: [given] }
}

fn part_track(appliance: ShownAppliance, part_id: Str, name: Str) -> Track {
  var row = track(appliance, name, :part(part_id))
  fittings = appliance.fittings.filter(it => it.part_id == part_id)
  row.bars = fittings.map(it => it.warranty())
  if cover.for_all_parts(appliance.sale) is some(original) { row.bars.insert(0, original) }
  latest = fittings.last() else return row
  times = if fittings.size > 1 { "{fittings.size} times, last " } else { "" }
  Track {
    ..row,
    note: "Replaced {times}on {locale.date(latest.fitted_on)}",
    newest: latest.warranty(),
  }
}

// The days that the chart spans, including both ends.
data Span { first: Date, last: Date }

// How far across the chart a day begins, in percent.
fn Span.start_of(self, day: Date) -> F64 { @share(time.days_between(@first, day)) }

fn Span.width_of(self, bar: Warranty) -> F64 {
  @share(time.days_between(bar.first_day, bar.last_day) + 1)
}

fn Span.share(self, days: Int) -> F64 {
  100.0 * F64(days) / F64(time.days_between(@first, @last) + 1)
}

// The New Year's Days to mark, thinned out so that their labels fit on a phone.
fn Span.new_years(self) -> List<Date> {
  step = max(1, (@last.year - @first.year).ceil_div(6))
  var days = List<Date>()
  for year in @first.year + 1..=@last.year {
    if year % step == 0 { days.push(Date { year, month: 1, day: 1 }) }
  }

  days
}

fn span_of(rows: [Track], sold_on: Date, today: Date) -> Span {
  var span = Span { first: min(sold_on, today), last: today }
  for bar in rows.flat_map(row => row.bars + row.extras) {
    span = Span { first: min(span.first, bar.first_day), last: max(span.last, bar.last_day) }
  }

  span
}

pub view CoverChart(appliance: ShownAppliance) {
  live today = appliance.today
  live rows = tracks(appliance)
  live span = span_of(@rows, appliance.sale.sold_on, @today)

  <div class="chart">
    <div class="axis" aria-hidden="true">
      <span class="today-label" style.left="{@span.start_of(@today)}%">"Today"</span>
    </div>
    for i, row in @rows key i {
      <div class="track">
        <div class="track-name">
          <strong>{row.label}</strong>
          <small>{row.note}</small>
          if row.newest is some(own) and not row.outlook.ends_on(own.last_day) {
            <small>"Own warranty through {locale.date(own.last_day)}"</small>
          }
        </div>
        <div class="lane" aria-hidden="true">
          <div class="strip">
            for j, bar in row.bars key j { <Bar bar={bar} span={@span} today={@today}/> }
            <TodayLine span={@span} today={@today}/>
          </div>
          for j, bar in row.extras key j {
            <ExtraStrip bar={bar} span={@span} today={@today}/>
          }
        </div>
        <CoverStatus outlook={row.outlook}/>
      </div>
    }
    <div class="axis" aria-hidden="true">
      for day in @span.new_years() key day.year {
        <span class="year" style.left="{@span.start_of(day)}%">"{day.year}"</span>
      }
    </div>
    <p class="legend" aria-hidden="true">
      <span><i class="swatch"></i>"From the sale"</span>
      <span><i class="swatch own"></i>"A fitted part's own"</span>
      if not appliance.extras.is_empty() {
        <span><i class="swatch extra"></i>"An extra warranty"</span>
      }
      <span><i class="swatch ended"></i>"Ended"</span>
    </p>
  </div>
}

view Bar(bar: Warranty, span: Span, today: Date) {
  <span
    class="bar"
    class.own={bar.source is :fitting}
    class.extra={bar.source is :maker(_) | :plan(_)}
    class.ended={bar.last_day < today}
    style.left="{span.start_of(bar.first_day)}%"
    style.width="{span.width_of(bar)}%"
  ></span>
}

// Extras often overlap, so each has a line to itself. Its name begins where its bar does, or ends
// where that does if there's more room on the left.
view ExtraStrip(bar: Warranty, span: Span, today: Date) {
  live before = span.start_of(bar.first_day)
  live after = 100.0 - @before - span.width_of(bar)
  live is_late = @before > 50.0

  <div class="extra-strip">
    <small
      class.late={@is_late}
      style.margin-left="{if @is_late { 0.0 } else { @before }}%"
      style.margin-right="{if @is_late { @after } else { 0.0 }}%"
    >
      {wording.subject(bar)}
    </small>
    <Bar bar={bar} span={span} today={today}/>
    <TodayLine span={span} today={today}/>
  </div>
}

// Each strip draws its own piece, so that the line can skip the extras' names.
view TodayLine(span: Span, today: Date) {
  <span class="today" style.left="{span.start_of(today)}%"></span>
}

pub view CoverStatus(outlook: Outlook) {
  <span class="status" class.success={outlook is :through(_)}>
    match outlook {
      :through(last_day) => "Covered through {locale.date(last_day)}"
      :starts(first_day) => "Starts {locale.date(first_day)}"
      :ended(last_day) => "Ended {locale.date(last_day)}"
      :no_warranty => "No warranty"
    }
  </span>
}
