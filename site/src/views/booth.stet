// The commentary: the latest of it under the big screen, and all of it further down the page.
import ../broadcast
import ../rules/commentary { Remark, commentary }
import ../rules/morning { time_of_day }
import ../rules/roster { color }

// A remark with more characters than this may not fit the ticker on a small phone, so booth.css
// writes it smaller there.
const longest_short_remark = 80

live script = commentary(broadcast.morning, finished: broadcast.matchday.finished_season())
live newest_first = @script.filter(remark => remark.minute <= broadcast.minute).reversed()

pub view Ticker() {
  <ol class="ticker" aria-label="Latest commentary">
    for remark in @newest_first[..min(2, @newest_first.size)] {
      <li class.long={remark.call.size + remark.quip.size > longest_short_remark}>
        <time>{time_of_day(remark.minute)}</time><Words remark={remark}/>
      </li>
    }
  </ol>
}

pub view Transcript() {
  <section class="panel report">
    <h2>"From the commentary box"</h2>
    <ol class="transcript">
      for remark in @newest_first {
        time = time_of_day(remark.minute)
        <li>
          <button
            class="link"
            aria-label="Watch {time}: {remark.call}"
            on.click={
              broadcast.watch(remark.minute)
              Window.scroll_into_view("big-screen")
            }
          >
            {time}
          </button>
          <Words remark={remark}/>
        </li>
      }
    </ol>
  </section>
}

view Words(remark: Remark) {
  <p style.border-color={if remark.subject is some(player) { color(player) } else { "#fff" }}>
    <span class="call">{remark.call}</span>" "<q>{remark.quip}</q>
  </p>
}
