// The gist of the card, for a window that's too narrow to have the card beside the picture.
import ../broadcast
import ../rules/roster { color, name, turtle_name }
import ../rules/standings { rank_of }
import ../spotlight

pub view Strip() {
  <div class="strip">
    <p>
      match spotlight.on_card {
        :butterfly(player) => {
          tally = broadcast.frame.tallies[player]
          standing = rank_of(broadcast.frame, player).in_words()
          <b style.color={color(player)}>{name(player)}</b>
          <span>"{tally.waited} waited · {tally.drank} drunk · {standing}"</span>
        }
        :turtle => {
          blinks = broadcast.morning.blinks_until(broadcast.minute).size
          <b>{turtle_name}</b>
          <span>"{blinks.with_noun("blink", "blinks")} so far"</span>
        }
      }
    </p>
    <button
      class="small"
      on.click={
        spotlight.request_replay()
        Window.scroll_into_view("card")
      }
    >
      "Full card"
    </button>
  </div>
}
