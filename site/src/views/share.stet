// Turns the player's arrangement into a link for a friend.
import browser
import icons { Icon }
import widgets/dialog { Dialog }
import ../addresses { challenge_link }
import ../game
import ../paint/collage { ink }
import ../paint/foliage { fill_plant }
import ../paint/pen { fresh_pen }
import ../rules/challenge { Challenge }
import ../rules/fairness { warnings_for }
import ../rules/grid { scored_plant }
import ../rules/head_start { possible_head_starts }
import ../rules/puzzle { unnamed }

pub view ShareButton() {
  var is_open = false

  <button disabled={game.copies.is_empty()} on.click={@is_open = true}>
    <Icon name={icons.send}/><span class="caption">"Challenge a friend"</span>
  </button>
  if @is_open { <ShareDialog on.close={@is_open = false}/> }
}

view ShareDialog(on.close) {
  var name = ""
  var given = 0
  var notice = ""
  var page_address = "{window.location.origin}{window.location.pathname}"

  // Another tab may change the copies meanwhile, but the link has to be of the plant in the
  // preview.
  var sent = Challenge { secret: game.copies, coloring: game.coloring }
  live link = "{@page_address}{challenge_link(@sent, @name, @given)}"
  live warnings = warnings_for(@sent.secret)
  live head_starts = possible_head_starts(@sent.secret)

  action copy_link() {
    skip if running

    @notice = if await Clipboard.write(@link) {
      "Copied. Now send it to someone."
    } else {
      "This browser wouldn't copy it. Select the link, and copy it yourself."
    }
  }

  task paint_preview {
    await next_draw()
    pen = fresh_pen(document.element("canvas#preview"))
    pen.fill_style = ink
    fill_plant(pen, scored_plant(@sent.secret))
  }

  <Dialog aria-label="Your challenge" on.close={on.close()}>
    <form on.submit={copy_link()}>
      <h2>"Can they regrow this?"</h2>
      <canvas id="preview" role="img" aria-label="Your plant's silhouette"></canvas>
      <p id="task">
        if @given == 0 {
          "Your friend sees only this silhouette, and has to find the copies that it's made of."
        } else {
          "Your friend gets this silhouette with {@given.with_noun("copy", "copies")} in place, "
          "and has to find the rest."
        }
      </p>
      for warning in @warnings {
        <p class="alert warning" role="alert">{warning.message}</p>
      }
      <div class="choices">
        <label>
          "Name your plant"
          <input maxlength="40" placeholder={unnamed} value={edit @name} on.input={@notice = ""}/>
        </label>
        if not @head_starts.is_empty() {
          <label>
            "Head start"
            <select value={edit @given} on.change={@notice = ""}>
              <option value={0}>"None"</option>
              for count in @head_starts {
                <option value={count}>{count.with_noun("copy", "copies")}</option>
              }
            </select>
          </label>
        }
      </div>
      <label>"Link" <input readonly value={@link}/></label>
      <p id="notice" role="status">{@notice}</p>
      <footer>
        <button type="button" on.click={on.close()}>"Close"</button>
        <button class="primary"><Icon name={icons.link}/>"Copy the link"</button>
      </footer>
    </form>
  </Dialog>
}
