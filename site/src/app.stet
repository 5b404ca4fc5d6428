import ./street { Street }

view Page() {
  <main class="dark">
    <Street/>
  </main>
}
