// A quote as its owner reads it.
import icons { Icon }
import time { Date }
import ../../share/quote { Quote }
import ./wording { amount }

pub view QuoteSheet(quote: Quote, reported_on: Date) {
  if not quote.findings.is_blank() { <p class="typed">{quote.findings}</p> }
  <LineGroup quote={quote} reported_on={reported_on} is_covered={true}/>
  <LineGroup quote={quote} reported_on={reported_on} is_covered={false}/>
  <dl class="ledger totals">
    <div>
      <dt>"Parts and labor"</dt><dd>{amount(quote.covered() + quote.to_pay(), quote.currency)}</dd>
    </div>
    <div><dt>"Paid by warranty"</dt><dd>{amount(quote.covered(), quote.currency)}</dd></div>
    <div class="total">
      <dt>"Total to pay"</dt><dd>{amount(quote.to_pay(), quote.currency)}</dd>
    </div>
  </dl>
}

view LineGroup(quote: Quote, reported_on: Date, is_covered: Bool) {
  live lines = quote.lines.filter(line => line.is_covered == is_covered)

  if not @lines.is_empty() {
    <div class="lines" class.covered={is_covered} class.payable={not is_covered}>
      <h3>
        <Icon name={if is_covered { icons.shield_check } else { icons.wallet }}/>
        if is_covered { "Covered" } else { "Payable" }
      </h3>
      <ul>
        for i, line in @lines key i {
          price = amount(line.item.price(), quote.currency)
          <li>
            <div>
              <strong>{line.item.name()}</strong>
              <small>" · {wording.terms(line.item, quote.currency)}"</small>
              <p class="reason">{wording.reason(line, reported_on)}</p>
            </div>
            <span class="charge">
              if is_covered { <s>{price}</s> " Free" } else { "{price}" }
            </span>
          </li>
        }
      </ul>
    </div>
  }
}
