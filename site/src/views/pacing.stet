// The sliders that set the lesson's pace. The timeline is woven again as each one moves.
import ../rules/pace { longest_wait }
import ../rules/times { in_words, second }
import ../state/studio

pub view Pacing() {
  chosen = studio.current.pace

  <section class="panel pacing" aria-label="Pace">
    <header><h2>"Pace"</h2></header>
    <Slider
      label="First review after"
      shown="{chosen.first_wait_seconds} s"
      least={5}
      most={30}
      amount={chosen.first_wait_seconds}
      on.slide={studio.adjust(lesson => lesson.pace.first_wait_seconds = value)}
    />
    <Slider
      label="Each wait grows"
      shown="× {chosen.growth / 10}.{chosen.growth % 10}"
      least={25}
      most={50}
      amount={chosen.growth}
      on.slide={studio.adjust(lesson => lesson.pace.growth = value)}
    />
    <Slider
      label="Reviews of each phrase"
      shown="{chosen.rounds}"
      least={1}
      most={6}
      amount={chosen.rounds}
      on.slide={studio.adjust(lesson => lesson.pace.rounds = value)}
    />
    <Slider
      label="Time to think"
      shown="{chosen.thinking_seconds} s"
      least={1}
      most={6}
      amount={chosen.thinking_seconds}
      on.slide={studio.adjust(lesson => lesson.pace.thinking_seconds = value)}
    />
    if studio.current.follows is not none {
      <Slider
        label="Warm-up of at most"
        shown={in_words(chosen.warm_up_seconds * second)}
        least={0}
        most={600}
        step={10}
        amount={chosen.warm_up_seconds}
        on.slide={studio.adjust(lesson => lesson.pace.warm_up_seconds = value)}
      />
    }
    <p class="hint">
      "Counted from its last review, or its teaching clip, a phrase comes back after:"
    </p>
    <ol>
      for wait in chosen.waits() {
        <li>"{in_words(wait)} to {in_words(longest_wait(wait))}"</li>
      }
    </ol>
  </section>
}

view Slider(
  label: Str,
  shown: Str,
  least: Int,
  most: Int,
  amount: Int,
  step: Int = 1,
  on.slide: Int,
) {
  <div class="slider">
    <span>{label}</span>
    <b>{shown}</b>
    <input
      type="range"
      aria-label={label}
      aria-valuetext={shown}
      min={least}
      max={most}
      step={step}
      value={amount}
      on.input={on.slide(value)}
      on.pointerup={studio.finish_adjusting()}
      on.blur={studio.finish_adjusting()}
    />
  </div>
}
