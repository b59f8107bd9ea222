import ./stage { Stage }

view Page() {
  <main class="game light">
    <header><h1>"The Broken Wing Trick"</h1></header>
    <div class="stage"><Stage/></div>
  </main>
}
