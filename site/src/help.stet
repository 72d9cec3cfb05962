import widgets/dialog { Dialog }
import widgets/shortcuts
import ./keyboard

pub view Help(on.close) {
  <Dialog aria-label="How to play" class="help" on.close={on.close()}>
    <h2 tabindex="-1" autofocus>"How to play"</h2>
    <div class="columns">
      <ul class="wide">
        <li>
          <strong>"Pull back and let go."</strong>
          " The preview shows the shot as far as its first bank."
        </li>
        <li>
          <strong>"The ball halves after each stroke,"</strong>
          " and so does its reach. The striped water is where it fits now,"
          " and a dark line closes a gap that's too narrow."
        </li>
        <li>
          <strong>"The gold dots lead to the flag."</strong>
          " The gold ring is a good place to end this stroke, but any way will do."
        </li>
        <li>
          <strong>"The eighth stroke is the putt."</strong>
          " Roll into the whirlpool, and not too fast."
        </li>
        <li>
          <strong>"A mulligan takes back a stroke,"</strong>
          " and hands the shot back for you to adjust with the keys."
          " Hole the ball without one for a perfect eight."
        </li>
        <li>
          <strong>"Share copies a link to a finished round."</strong>
          " Anyone who opens it can watch the journey. The scorecard links to your best ones."
        </li>
        <li>
          <strong>"Play against it starts a match."</strong>
          " The pink ball is your rival, which plays a stroke for each of yours."
          " The nearer finish wins, and fewer mulligans break a tie."
        </li>
      </ul>
      <div>
        <shortcuts.Sheet commands={keyboard.commands}/>
        <small>"Hold Shift with an arrow for larger steps."</small>
      </div>
    </div>
    <footer><button on.click={on.close()}>"Close"</button></footer>
  </Dialog>
}
