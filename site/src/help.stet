// The rules at a glance, and in full.
import icons { Icon }
import widgets/dialog { Dialog }
import widgets/shortcuts
import ./bill { three_star_margin, two_star_margin }
import ./controls
import ./drawing { most_strokes }
import ./sheet_hand
import ./tube { bend_gap }

pub view Rules() {
  var is_open = false

  <section aria-label="Rules">
    <Rule text="Light every stroke once, with one tube from A to B.">
      <path class="lit" d="M6 22 14 8 26 22 34 8"/>
      <circle class="brass" cx="6" cy="22" r="3"/>
      <circle class="brass" cx="34" cy="8" r="3"/>
    </Rule>
    <Rule text="Black glass runs behind. Stretches cross only on different layers.">
      <path class="black" d="M8 7 32 23"/>
      <path class="lit" d="M8 23 32 7"/>
    </Rule>
    <Rule text="Bends need {bend_gap} cm between them, or {bend_gap} small squares.">
      <path class="black" d="M6 10H20V20H34"/>
      <circle class="alarm" cx="20" cy="10" r="3"/>
      <circle class="alarm" cx="20" cy="20" r="3"/>
    </Rule>
    <button on.click={@is_open = true}><Icon name={icons.book_open}/>"How to play"</button>
  </section>
  if @is_open { <Guide on.close={@is_open = false}/> }
}

pub view DrawingRules() {
  <section aria-label="Rules">
    <Rule text="Corners need {bend_gap} cm between them, or {bend_gap} small squares.">
      <path class="lit" d="M6 10H20M20 20H34"/>
      <circle class="alarm" cx="20" cy="10" r="3"/>
      <circle class="alarm" cx="20" cy="20" r="3"/>
    </Rule>
    <Rule text="A new stroke splits any it meets. Each piece counts toward the {most_strokes}.">
      <path class="lit" d="M8 7 32 23M8 23 32 7"/>
      <circle class="black" cx="20" cy="15" r="1"/>
    </Rule>
    <p class="rule muted">
      "On the sheet, the arrows aim by {sheet_hand.arrow_step} cm, or by 1 cm with Shift. "
      "Enter clicks there, and Escape lifts the pen or lets go of a corner."
    </p>
  </section>
}

view Rule(text: Str, children: view()) {
  <p class="rule"><svg viewBox="0 0 40 30" aria-hidden="true">children()</svg>{text}</p>
}

view Guide(on.close) {
  <Dialog aria-label="How to play" on.close={on.close()}>
    <div class="guide">
      <div class="row">
        <h2>"How to play"</h2>
        <button class="end" on.click={on.close()}>"Close"</button>
      </div>
      <p>
        "A neon bender makes a picture from one tube, "
        "and paints out the parts that shouldn't glow."
      </p>
      <h3>"Bending"</h3>
      <ul>
        <li>
          "Drag along a dashed stroke from the tube's hot tip, or click its far corner, to light it."
        </li>
        <li>
          "Click anywhere else to go there behind the sign. That's how you jump, and double back."
        </li>
        <li>"Where strokes meet, the tube may touch itself and turn away, but not cut across."</li>
        <li>
          "If a jump is blocked or too short, go by way of bare paper, "
          "{bend_gap} cm clear of every corner and bend."
        </li>
      </ul>
      <h3>"Scoring"</h3>
      <p>
        "You pay for black glass, and for each turn or change of layer. "
        "Come within {three_star_margin}% of the master's price for three stars, "
        "or within {two_star_margin}% for two."
      </p>
      <h3>"Keys"</h3>
      <p>
        "On the board, the arrows aim at a corner, Shift and an arrow aim by 1 cm, "
        "and Enter goes there."
      </p>
      <shortcuts.Sheet commands={controls.commands}/>
    </div>
  </Dialog>
}
