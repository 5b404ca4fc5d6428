import ./controls { Controls }
import ./street { Street }

view Page() {
  <main class="dark">
    <Street/>
    <Controls/>
  </main>
}
