import widgets/shortcuts
import widgets/tooltips { Tooltips }
import ./advice
import ./bench
import ./board { Board }
import ./controls { Controls }
import ./invoice { Invoice }
import ./neon { Neon }
import ./verdict { Verdict }

var listener = shortcuts.Listener()

view Page() {
  <div
    class="workshop dark"
    on.keydown={
      if @listener.press(event, controls.commands) is some(order) { controls.obey(order) }
    }
  >
    <header>
      <h1>"One Tube " <em>"Flamingo"</em></h1>
      <p class="muted">"Bend a whole neon sign from a single tube, as cheaply as you can."</p>
    </header>
    <main>
      <Advice/>
      <div class="stage">
        if bench.work.is_finished() { <Neon tube={bench.work}/> } else { <Board/> }
      </div>
      <Controls/>
    </main>
    <aside>
      if bench.work.is_finished() {
        <Verdict price={bench.price} par={bench.par else bench.price}/>
      }
      <Invoice/>
    </aside>
    <Tooltips/>
  </div>
}

view Advice() {
  <p id="advice" role="status" class.refused={bench.refused is not none}>
    if bench.refused is some(refused) {
      {refused.explanation()}
    } else {
      {advice.next_step(bench.work)}
    }
  </p>
}
