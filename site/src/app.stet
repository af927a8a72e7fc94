import ./play
import ./scene/scene { Scene }

view Page() {
  <main class="game light">
    <header class="bar"><h1>"A Road for Square Wheels"</h1></header>
    <div class="stage sky-{play.delivery.sky.name}"><Scene/></div>
  </main>
}
