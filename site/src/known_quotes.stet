// Which quote of each repair the person knows of. A decision names that one, so the server refuses
// it if the quote has been replaced since.
import ../../src/repairs { ShownRepair }

// By the repair's id. A view can't keep this, since its vars start over after a link, and when a
// screen that Back has shown is brought up to date.
var versions: Map<Text, Int> = Map()

// Every view that shows a repair's quote has to have one of these.
pub helper known_quote(repair: ShownRepair) {
  // A first quote replaces nothing.
  var own_version: Int = max(1, repair.quotes.size)
  live oldest = min(@own_version, @versions.get(repair.id) else @own_version)
  pub live version: Int = min(@oldest, repair.quotes.size)

  task remember {
    run while not repair.quotes.is_empty()

    @versions[repair.id] = @oldest
  }

  // This is only for when the person is told of a change, or has made it.
  pub fn move_on(latest: Int) {
    @own_version = max(1, latest)
    @versions[repair.id] = @own_version
  }
}
