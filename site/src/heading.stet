// The level's title and story, which float in the sky, and the buttons that open dialogs.
import icons { Icon }
import ./game
import ./help { Help }
import ./level_list { LevelList }
import ./links
import ./maker { Maker }
import ./rules/levels { puzzle_count }
import ./sheets

// A made puzzle's name is set smaller if it has more characters than this.
const long_title = 16

pub view Heading() {
  <header class="heading">
    <div class="masthead">
      <h1>"Room on the Endless Stairs"</h1>
      <button on.click={sheets.open(:levels)}>
        <Icon name={icons.layout_grid}/>
        if game.playable.number() is some(number) {
          "Level {number} of {puzzle_count}"
        } else {
          "Levels"
        }
      </button>
      <button aria-label="How to play" on.click={sheets.open(:help)}>
        <Icon name={icons.book_open}/>
        <span class="wide-only">"How to play"</span>
      </button>
    </div>
    <div class="title-row">
      <h2
        id="level-title"
        tabindex="-1"
        class.long={game.playable.is_made() and game.level.title.char_count() > long_title}
      >
        {game.level.title}
      </h2>
      if game.goal is none {
        <button on.click={sheets.open(:maker)}>
          <Icon name={icons.puzzle}/>"Make it a puzzle"
        </button>
      } else if game.playable is :made(puzzle) {
        <button on.click={links.copy_link(puzzle)}><Icon name={icons.link}/>"Copy link"</button>
      }
    </div>
    <p class="story">{game.level.story}</p>
  </header>
  match sheets.current {
    some(:levels) => <LevelList on.close={sheets.close()}/>
    some(:help) => <Help on.close={sheets.close()}/>
    some(:maker) => <Maker on.close={sheets.close()}/>
    none => {}
  }
}
