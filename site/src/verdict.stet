// How a finished sign compares with the master's.
import ./bill { dollars }
import ./stars { Stars }

pub view Verdict(price: Int, par: Int?) {
  <section id="verdict" aria-label="Verdict">
    <Stars rating={bill.stars(price, par)} class="award"/>
    <h2>"It's lit!"</h2>
    <p>{comparison(price, par)}</p>
  </section>
}

fn comparison(price: Int, masters_price: Int?) -> Text {
  par = masters_price else return "There's no master's price to compare."
  if price == par { return "You matched the master's price." }
  if price < par { return "You beat the master by {dollars(par - price)}." }
  "That's {dollars(price - par)} over the master's price."
}

expect comparison(900, 1000) == "You beat the master by $1.00."
expect comparison(900, none) == "There's no master's price to compare."
