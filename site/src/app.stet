import ./play
import ./stage { Stage }

view Page() {
  <main class="game">
    <header><h1>"Snails on the Parcel"</h1></header>
    <div class="stage"><Stage/><p class="remark" role="status">{play.remark}</p></div>
  </main>
}
