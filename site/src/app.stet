import ./art/draw { Picture }
import ./things { Thing }

view Page() {
  <main class="row">
    for thing in Thing.all {
      <figure><Picture thing={thing}/><figcaption>{thing.name}</figcaption></figure>
    }
  </main>
}
