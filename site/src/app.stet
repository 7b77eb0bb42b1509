import ./stage { Stage }
import ./story/loading { LayerChapter }
import ./story/opening { CartonChapter, CaseChapter }

view Page() {
  <main>
    <article>
      <CartonChapter/>
      <CaseChapter/>
      <LayerChapter/>
    </article>
    <Stage/>
  </main>
}
