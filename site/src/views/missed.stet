// The reviews that didn't fit, by phrase, each with its cause and a way to deal with it, and the
// recalls that didn't.
import icons { Icon }
import ../rules/hues { hue }
import ../rules/misses { Obstacle }
import ../rules/phrases { PhraseId }
import ../rules/remedies
import ../rules/times { in_words }
import ../rules/tracks { Review }
import ../rules/wording { explain, explain_recall, window_of }
import ../state/player
import ../state/studio
import ./parts { Arabic }

pub view Misses() {
  live missed = misses.by_phrase(studio.timeline)
  live count = @missed.values().sum(rounds => rounds.size)
  live recall_count = misses.missed_recalls(studio.timeline).size

  <section class="panel misses" aria-label="Didn’t fit" tabindex="-1">
    <header>
      <h2>"Didn’t fit"</h2>
      if @count > 0 {
        <span class="badge danger">{@count.with_noun("review", "reviews")}</span>
      }
      if @recall_count > 0 {
        <span class="badge danger">{@recall_count.with_noun("recall", "recalls")}</span>
      }
      if @count > 0 { <PracticeOffer/> }
    </header>
    if studio.timeline.tracks.is_empty() {
      if @recall_count == 0 {
        <p class="hint">"A review that can’t fit its window will be listed here."</p>
      }
    } else if @count == 0 {
      <p class="success"><Icon name={icons.circle_check}/>" Every review fits its window."</p>
    }
    <div class="phrases">
      for id, rounds in @missed { <PhraseMisses id={id} rounds={rounds}/> }
      <MissedRecalls/>
    </div>
  </section>
}

pub view MissedRecalls() {
  for id, obstacle in misses.missed_recalls(studio.timeline) {
    phrase = studio.current.phrases.get(id) else continue
    <div class="phrase tinted" style.--hue={hue(id)}>
      <h3>{phrase.sound}" "<Arabic text={phrase.arabic}/></h3>
      <ul>
        <li><span><b>"Recall."</b>" {explain_recall(studio.timeline.played, obstacle)}"</span></li>
      </ul>
    </div>
  }
}

view PracticeOffer() {
  live needed = remedies.practice_needed(studio.current, studio.timeline)

  length = @needed else return

  <button
    class="small tools"
    on.click={studio.change(lesson => remedies.end_with_practice(edit lesson, length))}
  >
    "End with {in_words(length)} of practice"
  </button>
}

view PhraseMisses(id: PhraseId, rounds: [Size]) {
  phrase = studio.current.phrases.get(id) else return
  track = studio.timeline.tracks.get(id) else return

  <div class="phrase tinted" style.--hue={hue(id)}>
    <h3>{phrase.sound}" "<Arabic text={phrase.arabic}/></h3>
    <ul>
      for round in rounds {
        review = track.reviews.get(round) else continue
        obstacle = misses.obstacle(studio.timeline, id, review)
        <li>
          <span>
            <b>"Review {round + 1}, {window_of(review)}."</b>
            " {explain(studio.timeline.played, obstacle)}"
          </span>
          <Remedy id={id} review={review} obstacle={obstacle}/>
        </li>
      }
    </ul>
  </div>
}

view Remedy(id: PhraseId, review: Review, obstacle: Obstacle) {
  fn show() {
    player.seek(review.opens())
    Window.scroll_into_view("scroller")
  }

  match obstacle {
    :untaught(word) => <button
      class="link"
      on.click={studio.change(lesson => remedies.teach_first(edit lesson, word, id))}
    >
      "Teach it first"
    </button>
    :covered(_) | :crowded => <button class="link" on.click={show()}>"Show me"</button>
    :lesson_ends => {}
  }
}
