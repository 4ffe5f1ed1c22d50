// The panel that keeps the score.
import ./advice { centimeters }
import ./bill { Bill, cents_per_bend, cents_per_millimeter, dollars }
import ./tube { Tube }

pub view Invoice(title: Str, tube: Tube, masters_price: Int?, best: Int?) {
  strokes = tube.design.strokes
  lit = strokes.count(it => tube.is_lit(it.line))
  so_far = Bill(tube.stretches)

  <section aria-label={title}>
    <h2>{title}</h2>
    <label>
      <span id="lit">"{lit} of {strokes.size} strokes lit"</span>
      <progress value={lit} max={strokes.size}></progress>
    </label>
    <dl id="bill">
      <dt>
        "Wasted glass"
        <small>"{centimeters(so_far.waste)} at {dollars(10 * cents_per_millimeter)}"</small>
      </dt>
      <dd>{dollars(so_far.for_waste())}</dd>
      <dt>"Bends" <small>"{so_far.bends} at {dollars(cents_per_bend)}"</small></dt>
      <dd>{dollars(so_far.for_bends())}</dd>
      <dt class="total">"Total"</dt>
      <dd class="total">{dollars(so_far.total())}</dd>
      if masters_price is some(price) {
        <dt class="muted">"The master's price"</dt>
        <dd class="muted">{dollars(price)}</dd>
      }
      if best is some(price) {
        <dt class="muted">"Your best"</dt>
        <dd class="muted">{dollars(price)}</dd>
      }
    </dl>
  </section>
}
