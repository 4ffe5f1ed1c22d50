// The form beside the drawing sheet, which names the drawing and plays it.
import icons { Icon }
import ./drawing { most_strokes }
import ./easel
import ./editing
import ./my_signs

pub view Naming() {
  <form aria-label="Your sign" on.submit={editing.play()}>
    <h2>"Your sign"</h2>
    <p id="count">"{easel.sheet.drawing.strokes.size} of {most_strokes} strokes"</p>
    <label>
      "Name"
      <input
        value={easel.sheet.name}
        autocomplete="off"
        aria-invalid={easel.unplayable == :bad_name}
        on.input={easel.rename(value)}
      />
    </label>
    if easel.sheet.editing is some(id) and my_signs.all.find(id) is some(edited) {
      <p id="replaces" class="muted">
        "This will replace " <bdi>{edited.name}</bdi> " on your shelf."
      </p>
    }
    <button class="primary"><Icon name={icons.play}/>"Play it"</button>
    if easel.unplayable is some(reason) {
      <p class="danger" role="alert">{reason.explanation()}</p>
    }
  </form>
}
