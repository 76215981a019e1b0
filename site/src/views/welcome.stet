// The first screen, which says how to play, or else where a night was left.
import ../challenge { score_to_beat }
import ../game
import ./recent_nights { RecentNightsButton }
import ./standing { Standing }

pub view Welcome() {
  <section class="welcome" class.returning={game.progress.has_begun()}>
    if game.progress.has_begun() { <div class="standing"><Standing/></div> } else { <HowToPlay/> }
    if score_to_beat(game.night.number) is some(theirs) {
      <p class="friend-score">
        "A friend scored {theirs.with_commas()} on these signs. Can you beat that?"
      </p>
    }
    if game.progress.stage == :lit {
      <p class="forfeit">"This sign has already lit, so continuing scores it as unanswered."</p>
    }
    <div class="row actions">
      <button id="main-button" class="primary" autofocus on.click={game.start_or_continue()}>
        if game.progress.has_begun() { "Continue the night" } else { "Start the night" }
      </button>
      <RecentNightsButton/>
    </div>
  </section>
}

view HowToPlay() {
  <ol>
    <li>
      <b>"Study the signs"</b>"They're nearly the same. One of them hangs just above the picture."
    </li>
    <li>
      <b>"Read the puddle"</b>
      "It's upside down, and each taxi shatters it again. Watch for the lulls."
    </li>
    <li>
      <b>"Answer early"</b>"The calmer you let the water get, the less a right answer is worth."
    </li>
  </ol>
}
