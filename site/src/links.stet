// Sending a made puzzle as a link, and opening one that has been received.
import browser
import router
import widgets/dialog { Dialog }
import widgets/toasts
import ./bookmark
import ./copier { Copier }
import ./game
import ./rules/link { fragment_for, is_for_puzzle, read_fragment }
import ./rules/made { MadePuzzle }
import ./sheets
import ./shelf

// What the page itself last put after the #, which isn't a link to receive.
var own_fragment = ""

// A link that the browser wouldn't copy.
var uncopied: Text? = none

// A link is taken out of the address once it has been read, so that a reload or Back can't bring
// back a puzzle that has since been left or removed.
task follow_address {
  restart on router.fragment(), game.level.id, shelf.newest_first

  fragment = router.fragment()
  has_link = is_for_puzzle(fragment)
  if has_link and fragment != @own_fragment { receive(fragment) }

  @own_fragment = bookmark.fragment_for_reload(game.playable) else ""
  if @own_fragment != fragment and (has_link or not @own_fragment.is_empty()) {
    (address, _) = router.url.cut('#')
    ending = if @own_fragment.is_empty() { "" } else { "#{@own_fragment}" }
    router.replace(Href.on_this_site(address + ending) else "/")
  }
}

fn receive(fragment: Str) {
  made = read_fragment(fragment) else return tell_broken_link()
  tell_broken_link.stop()
  is_open = made.level.id == game.level.id and shelf.has(made.level.id)
  listed = shelf.add(made)
  if not is_open { game.open(:made(listed)) }
  sheets.close()
  @uncopied = none
}

// This stays until it's read, since a link may be opened in a tab that's out of sight.
action tell_broken_link() {
  restart if running

  _ = await toasts.show_with_button(
    "This puzzle link doesn't work.",
    "OK",
    kind: :error,
    duration: 0s,
  )
}

pub action copy_link(made: MadePuzzle) {
  skip if running

  link = "{window.origin}{window.location.pathname}#{fragment_for(made)}"
  if await Copier.write(link) is :copied {
    toasts.show("Link copied.", kind: :success)
  } else {
    @uncopied = link
  }
}

pub view UncopiedLink() {
  if @uncopied is some(link) {
    <Dialog class="sheet brief" aria-label="Puzzle link" on.close={@uncopied = none}>
      <header>
        <h2>"Puzzle link"</h2>
        <button on.click={@uncopied = none}>"Close"</button>
      </header>
      <label>
        "It couldn't be copied, so copy it from here."
        <textarea readonly autofocus value={link} on.mount={element.select()}></textarea>
      </label>
    </Dialog>
  }
}
