import ./stage { Stage }
import ./story/opening { CartonChapter, CaseChapter }

view Page() {
  <main>
    <article>
      <CartonChapter/>
      <CaseChapter/>
    </article>
    <Stage/>
  </main>
}
