import ./rules/levels { levels }
import ./scene/scene { Scene }

view Page() {
  live level = levels[0]

  <main class="game dark">
    <div class="stage">
      <header class="heading">
        <h1>"Room on the Endless Stairs"</h1>
        <h2>{@level.title}</h2>
        <p class="story">{@level.story}</p>
      </header>
      <Scene stairs={@level.start()} goal={@level.puzzle?.goal}/>
    </div>
  </main>
}
