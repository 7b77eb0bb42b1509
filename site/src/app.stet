import widgets/toasts
import ./box_form { BoxDialog }
import ./stage { Stage }
import ./story/closing { TermsChapter }
import ./story/hauling { OrderChapter, TruckChapter }
import ./story/loading { LayerChapter, PalletChapter }
import ./story/opening { CartonChapter, CaseChapter }
import ./story/stairs { StairsChapter }

view Page() {
  <main>
    <article>
      <CartonChapter/>
      <CaseChapter/>
      <LayerChapter/>
      <PalletChapter/>
      <TruckChapter/>
      <OrderChapter/>
      <StairsChapter/>
      <TermsChapter/>
    </article>
    <Stage/>
  </main>
  <BoxDialog/>
  <toasts.ToastList/>
}
