// The panel that keeps the score.
import ./advice { centimeters }
import ./bench
import ./bill { Bill, cents_per_bend, cents_per_millimeter, dollars }

pub view Invoice() {
  strokes = bench.work.design.strokes
  lit = strokes.count(it => bench.work.is_lit(it.line))
  so_far = Bill(bench.work.stretches)

  <section aria-label="Your bill">
    <h2>"Your bill"</h2>
    <label>
      <span id="lit">"{lit} of {strokes.size} strokes lit"</span>
      <progress value={lit} max={strokes.size}></progress>
    </label>
    <dl id="bill">
      <dt>
        "Wasted glass"
        <small>"{centimeters(so_far.waste)} at {dollars(10 * cents_per_millimeter)}"</small>
      </dt>
      <dd>{dollars(so_far.for_waste())}</dd>
      <dt>"Bends" <small>"{so_far.bends} at {dollars(cents_per_bend)}"</small></dt>
      <dd>{dollars(so_far.for_bends())}</dd>
      <dt class="total">"Total"</dt>
      <dd class="total">{dollars(so_far.total())}</dd>
      if bench.par is some(par) {
        <dt class="muted">"The master's price"</dt>
        <dd class="muted">{dollars(par)}</dd>
      }
    </dl>
  </section>
}
