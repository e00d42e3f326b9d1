// Where a technician writes a quote, beside a preview of what the owner will see.
import drafts
import editing { Draft }
import locale
import router
import ../../share/quote { Work }
import ../../src/parts { ListedPart }
import ../../src/repairs
import ../../src/workshop
import ./known_quotes { known_quote }
import ./layout { Shell }
import ./part_dialogs { NewPartDialog }
import ./quote_sheet { QuoteSheet }
import ./work_fields { CurrencyField, LaborRows, PartPicker, PartRows }

view QuoteEditor(id: Text) at "/repairs/{id}/quote" in Shell {
  live repair = await Server.repairs.one(id)
  live sheet = await Server.workshop.worksheet(id)
  live known = known_quote(@repair)
  var draft = Draft.of(@sheet.work)
  var is_listing_part = false

  live basis = @repair.basis
  live unused_parts =
    @sheet.parts.filter(listed => not @draft.parts.any(row => row.part_id.value() == listed.id))

  // A row that isn't filled in yet is left out.
  live typed = Work {
    findings: @draft.findings.value() else "",
    parts: @draft.parts.filter_map(row => row.value()),
    labor: @draft.labor.filter_map(row => row.value()),
    currency: @draft.currency.value() else @sheet.work.currency,
  }

  fn add_part(listed: ListedPart) {
    @is_listing_part = false
    @draft.parts.push(Draft.of(listed.part.as_replacement(listed.id)))
  }

  <title>"Quote for {@basis.sale.model}"</title>
  <header>
    <hgroup>
      <h1>"Quote for {@basis.sale.model}"</h1>
      <p class="typed">"Reported on {locale.date(@basis.day)}: “{@repair.fault}”"</p>
    </hgroup>
  </header>
  if @repair.stage is :accepted {
    <p class="alert warning">
      "{@basis.sale.owner_name} has accepted this quote. If you change anything, they'll have to accept it again."
    </p>
  }

  <div class="halves">
    <form
      class="card"
      edits={edit @draft}
      key={id}
      on.submit={
        (written, count_before) = (@basis.quote(@typed), @repair.quotes.size)
        await Server.workshop.send_quote(id, form)
        @known.after_sending(written, count_before, @repair.quotes)
        router.push("/repairs/{id}")
      }
    >
      <div>
        <label>"What you found" <textarea rows="2" value={edit @draft.findings}></textarea></label>
      </div>
      <h2>"Parts"</h2>
      <PartRows work={edit @draft}/>
      <div class="picker">
        <PartPicker
          work={edit @draft}
          parts={@unused_parts}
          basis={@basis}
          on.pick={add_part(value)}
        />
        <button type="button" class="ghost" on.click={@is_listing_part = true}>
          "Not listed?"
        </button>
      </div>
      <h2>"Labor"</h2>
      <LaborRows work={edit @draft} hourly_rate={@sheet.hourly_rate}/>
      if @sheet.work.currency != @sheet.usual_currency {
        <CurrencyField
          currency={edit @draft.currency}
          choices={[@sheet.work.currency, @sheet.usual_currency]}
        />
      }
      <drafts.Autosave name="quote"/>
      <footer>
        <button class="primary">"Send the quote"</button>
        <button
          type="button"
          on.click={
            form.reset()
            router.push("/repairs/{id}")
          }
        >
          "Cancel"
        </button>
      </footer>
    </form>

    <aside class="card stack">
      <h2>"What the owner will see"</h2>
      <QuoteSheet quote={@basis.quote(@typed)} reported_on={@basis.day}/>
    </aside>
  </div>

  if @is_listing_part {
    <NewPartDialog
      kind={@basis.sale.kind}
      on.add={add_part(value)}
      on.close={@is_listing_part = false}
    />
  }
}
