// The level's title and story, which float in the sky, and the buttons that open dialogs.
import icons { Icon }
import ./game
import ./help { Help }
import ./level_list { LevelList }
import ./rules/levels { puzzle_count }

pub view Heading() {
  var is_choosing = false
  var is_reading_help = false

  <header class="heading">
    <div class="masthead">
      <h1>"Room on the Endless Stairs"</h1>
      <button on.click={@is_choosing = true}>
        <Icon name={icons.layout_grid}/>
        if game.goal is none { "Levels" } else { "Level {game.level_index + 1} of {puzzle_count}" }
      </button>
      <button aria-label="How to play" on.click={@is_reading_help = true}>
        <Icon name={icons.book_open}/>
        <span class="wide-only">"How to play"</span>
      </button>
    </div>
    <h2 id="level-title" tabindex="-1">{game.level.title}</h2>
    <p class="story">{game.level.story}</p>
  </header>
  if @is_choosing { <LevelList on.close={@is_choosing = false}/> }
  if @is_reading_help { <Help on.close={@is_reading_help = false}/> }
}
