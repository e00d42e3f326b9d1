// Which quote of each repair the person knows of. A decision names that one, so the server refuses
// it if the quote has been replaced since.
import ../../share/quote { Quote }
import ../../src/repairs { ShownRepair }

// By the repair's id. A view can't keep this, since its vars start over after a link, and when a
// screen that Back has shown is brought up to date.
var remembered: Map<Text, Int> = Map()

// Every view that shows a repair's quote has to have one of these.
pub helper known_quote(repair: ShownRepair) {
  // The quote that this view began with, until the person learns of a later one. A first quote
  // replaces nothing, so it counts as known even before it's sent.
  var known_to_view: Int = max(1, repair.quotes.size)

  // Another view may have shown an earlier quote. After Back, so may this one.
  live known_to_tab = min(@known_to_view, @remembered.get(repair.id) else @known_to_view)

  // What a decision names. It's never later than the quote on the screen, and is 0 if there's none.
  pub live version: Int = min(@known_to_tab, repair.quotes.size)

  task remember {
    run while not repair.quotes.is_empty()

    @remembered[repair.id] = @known_to_tab
  }

  // This is only for when the person is told of a change, or has made it.
  pub fn move_on(latest: Int) {
    @known_to_view = max(1, latest)
    @remembered[repair.id] = @known_to_view
  }

  // The person has sent `written`, when the repair had `count_before` quotes. They only know the
  // next one if it's theirs, since sending may have made no version, and a colleague may have made
  // one. The caller passes `quotes_now`, since `repair` is only what was last drawn.
  pub fn after_sending(written: Quote, count_before: Size, quotes_now: [Quote]) {
    if quotes_now.get(count_before) == written { move_on(count_before + 1) }
  }
}
