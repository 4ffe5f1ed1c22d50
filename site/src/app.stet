import widgets/dialog { ConfirmDialog }
import widgets/shortcuts
import widgets/toasts { ToastList }
import widgets/tooltips { Tooltips }
import ./advice
import ./bench
import ./collection
import ./controls { Controls }
import ./draft
import ./easel
import ./help { DrawingRules, Rules }
import ./invoice { Invoice }
import ./naming { Naming }
import ./sharing { Sharing }
import ./sheet_hand
import ./shelf { Shelf }
import ./show
import ./stage { Stage }
import ./studio { Studio }
import ./verdict { Verdict }

// No Edit begins unless the player has agreed, or has nothing on the sheet to lose.
claim before draft.Draft.begin_edit(_, _) {
  dialog.confirm returned true or collection.is_only_copy returned false
}

var listener = shortcuts.Listener()

view Page() {
  <div
    class="workshop dark"
    on.keydown={
      sheet_hand.overhear(event)
      if @listener.press(event, controls.commands) is some(order) { controls.obey(order) }
    }
  >
    <header>
      <h1>"One Tube " <em>"Flamingo"</em></h1>
      <p class="muted">"Bend a whole neon sign from a single tube, as cheaply as you can."</p>
    </header>
    <Shelf/>
    if easel.is_open { <Drafting/> } else { <Bending/> }
    <Tooltips/>
    <ConfirmDialog/>
    <ToastList/>
  </div>
}

view Drafting() {
  <title>"Draw your own · One Tube Flamingo"</title>
  <main>
    <p id="advice" role="status" class.refused={easel.refused is not none}>
      {easel.refused.map(it => it.explanation()) else studio.next_step}
    </p>
    <Studio/>
  </main>
  <aside><Naming/><DrawingRules/></aside>
}

view Bending() {
  <title>"{bench.chosen.title} · One Tube Flamingo"</title>
  <main>
    <Advice/>
    <Stage key={bench.chosen.key}/>
    <Controls/>
  </main>
  <aside>
    if bench.chosen.drawn is some(drawn) { <Sharing drawn={drawn}/> }
    if bench.work.is_finished() and not show.is_watching {
      <Verdict price={bench.price} masters_price={bench.masters_price}/>
    }
    <Invoice
      title={if show.is_watching { "The master's bill" } else { "Your bill" }}
      tube={show.on_stage}
      masters_price={bench.masters_price}
      best={bench.best?.price}
    />
    <Rules/>
  </aside>
}

view Advice() {
  <p id="advice" role="status" class.refused={bench.refused is not none and not show.is_watching}>
    if show.is_watching {
      "This is the master's way. Your own tube is just as you left it."
    } else if bench.refused is some(refused) {
      {refused.explanation()}
    } else if bench.is_master_stumped {
      "The master can't find a way through this tangle. Undo a jump, and ask again."
    } else {
      {advice.next_step(bench.work)}
    }
  </p>
}
