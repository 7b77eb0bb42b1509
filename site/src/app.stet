import ./stage { Stage }
import ./story/loading { LayerChapter, PalletChapter }
import ./story/opening { CartonChapter, CaseChapter }

view Page() {
  <main>
    <article>
      <CartonChapter/>
      <CaseChapter/>
      <LayerChapter/>
      <PalletChapter/>
    </article>
    <Stage/>
  </main>
}
