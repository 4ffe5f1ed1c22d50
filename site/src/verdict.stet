// How a finished sign compares with the master's.
import ./bill { dollars }
import ./stars { Stars }

pub view Verdict(price: Int, masters_price: Int?) {
  <section id="verdict" aria-label="Verdict">
    <Stars rating={bill.stars(price, masters_price)} class="award"/>
    <h2>"It's lit!"</h2>
    <p>{comparison(price, masters_price)}</p>
  </section>
}

fn comparison(price: Int, masters_price: Int?) -> Text {
  masters = masters_price else return "There's no master's price to compare."
  if price == masters { return "You matched the master's price." }
  if price < masters { return "You beat the master by {dollars(masters - price)}." }
  "That's {dollars(price - masters)} over the master's price."
}

expect comparison(900, 1000) == "You beat the master by $1.00."
expect comparison(900, none) == "There's no master's price to compare."
