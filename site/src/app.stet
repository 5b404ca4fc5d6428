import ./chimes { BrowserSpeaker, Speaker }
import ./controls { Controls }
import ./street { Street }

with Speaker = BrowserSpeaker {}

view Page() {
  <main class="dark">
    <Street/>
    <Controls/>
  </main>
}
