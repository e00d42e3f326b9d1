// The forms in which a clerk records a sale, and corrects one.
import editing { Draft }
import router
import widgets/toasts
import ../../share/sale { Sale }
import ../../src/appliances
import ../../src/corrections
import ../../src/sales
import ./form_fields { Field, KindField }
import ./layout { Shell }

view NewSaleScreen() at "/appliances/new" in Shell {
  live usual = await Server.sales.usual_terms()
  var draft = Draft<Sale>.blank().preset((edit sale) => {
    sale.sold_on.set(@usual.today)
    sale.parts_months.set(@usual.parts_months)
    sale.labor_months.set(@usual.labor_months)
  })

  <title>"Record a sale"</title>
  <h1>"Record a sale"</h1>
  <form
    class="card sheet"
    edits={edit @draft}
    key={1}
    on.submit={
      id = await Server.sales.record(form)
      toasts.show("The sale is recorded.", kind: :success)
      router.push("/appliances/{id}")
    }
  >
    <SaleFields sale={edit @draft}/>
    <footer>
      <button class="primary">"Record the sale"</button>
      <button type="button" on.click={router.push("/")}>"Cancel"</button>
    </footer>
  </form>
}

view CorrectSaleScreen(id: Text) at "/appliances/{id}/correct" in Shell {
  live appliance = await Server.appliances.one(id)
  var draft = Draft.of(@appliance.sale)

  <title>"Correct a sale"</title>
  <h1>"Correct a sale"</h1>
  <form
    class="card sheet"
    edits={edit @draft}
    key={id}
    on.submit={
      await Server.corrections.correct_sale(id, form)
      router.push("/appliances/{id}")
    }
  >
    <SaleFields sale={edit @draft}/>
    <p class="alert">
      "The owner will see what you've changed. If it alters an open quote, they'll have to accept that again. Completed repairs stay as they were."
    </p>
    <p class="alert">
      "A new email address counts as another owner, even if it's the same buyer's new mailbox. They won't see the earlier descriptions of faults, messages, reasons or notes. Quotes stay visible, with their findings."
    </p>
    <footer>
      <button class="primary">"Save the correction"</button>
      <button type="button" on.click={router.push("/appliances/{id}")}>"Cancel"</button>
    </footer>
  </form>
}

view SaleFields(edit sale: Draft<Sale>) {
  <h2>"Owner"</h2>
  <div class="pair">
    <Field label="Owner's name" value={edit @sale.owner_name} required autocomplete="off"/>
    <Field
      label="Owner's email"
      type="email"
      value={edit @sale.owner_email}
      required
      autocomplete="off"
    />
  </div>
  <p class="muted">
    "Whoever signs in with this address sees the appliance, and answers its quotes."
  </p>

  <h2>"Appliance"</h2>
  <div class="pair">
    <KindField kind={edit @sale.kind}/>
    <Field label="Make and model" value={edit @sale.model} required/>
    <Field label="Serial number" value={edit @sale.serial} required autocomplete="off"/>
    // Without `min`, the field would refuse the year 0025 itself, and not in the server's words.
    <Field label="Sold on" type="date" min="0001-01-01" value={edit @sale.sold_on} required/>
  </div>

  <h2>"Warranty"</h2>
  <div class="pair">
    <Field label="Months for parts" inputmode="numeric" value={edit @sale.parts_months} required/>
    <Field label="Months for labor" inputmode="numeric" value={edit @sale.labor_months} required/>
  </div>
}
