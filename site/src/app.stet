import ./stage { Stage }
import ./story/hauling { OrderChapter, TruckChapter }
import ./story/loading { LayerChapter, PalletChapter }
import ./story/opening { CartonChapter, CaseChapter }

view Page() {
  <main>
    <article>
      <CartonChapter/>
      <CaseChapter/>
      <LayerChapter/>
      <PalletChapter/>
      <TruckChapter/>
      <OrderChapter/>
    </article>
    <Stage/>
  </main>
}
