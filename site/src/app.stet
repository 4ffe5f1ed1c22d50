import ./pattern { Corners, Electrode, Paper, Pencil }
import ./pictures { Picture }
import ./tube { Tube }

view Page(sign: Picture = :flamingo) at "/" {
  design = sign.design()

  <main class="dark">
    <svg viewBox="0 0 {design.width} {design.height}" height="700" style.background="var(--paper)">
      <Paper/>
      <Pencil tube={Tube(design)}/>
      <Corners design={design}/>
      <Electrode spot={design.start} letter="A"/>
      <Electrode spot={design.end} letter="B"/>
    </svg>
  </main>
}
