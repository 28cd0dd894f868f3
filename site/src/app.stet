import ./stage { Stage }

view Page() {
  <main class="dark">
    <div class="stage"><Stage/></div>
    <footer>
      <h1>"The Serpent and the Mountain"</h1>
    </footer>
  </main>
}
