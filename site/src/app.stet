import ./views/stage { Stage }

view Page() {
  <main>
    <header class="top"><h1>"Bury It Again"</h1></header>
    <div class="table"><Stage/></div>
  </main>
}
