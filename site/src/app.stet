import ./stage { Stage }

view Page() {
  <main>
    <article><h1>"Three Millimeters, One Truck"</h1></article>
    <Stage/>
  </main>
}
