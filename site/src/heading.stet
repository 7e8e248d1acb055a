// The level's title and story, which float in the sky, and the buttons that open dialogs.
import icons { Icon }
import ./game
import ./level_list { LevelList }
import ./rules/levels { puzzle_count }

pub view Heading() {
  var is_choosing = false

  <header class="heading">
    <div class="masthead">
      <h1>"Room on the Endless Stairs"</h1>
      <button on.click={@is_choosing = true}>
        <Icon name={icons.layout_grid}/>
        if game.goal is none { "Levels" } else { "Level {game.level_index + 1} of {puzzle_count}" }
      </button>
    </div>
    <h2 id="level-title" tabindex="-1">{game.level.title}</h2>
    <p class="story">{game.level.story}</p>
  </header>
  if @is_choosing { <LevelList on.close={@is_choosing = false}/> }
}
