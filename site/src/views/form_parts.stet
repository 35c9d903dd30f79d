// What the forms share.
import icons { Icon }
import widgets/dialog
import ../rules/times { Length, in_seconds, longest }
import ../state/forms

type Tenth = Decimal(1)
type Seconds = Tenth where 0.1 <= it <= 600, "Give from 0.1 to 600 seconds."

// A stray click outside doesn't close this, so it can't throw away what has been typed.
pub view FormDialog(title: Str, can_save: Bool, on.save, children: view()) {
  fn save() {
    on.save()
    forms.close()
  }

  <dialog.AlertDialog class="form-dialog" aria-labelledby="form-title" on.close={forms.close()}>
    <h2 id="form-title">{title}</h2>
    <form on.submit={if can_save { save() }}>
      children()
      <footer>
        <button type="button" on.click={forms.close()}>"Cancel"</button>
        <button class="primary" disabled={not can_save}>"Save"</button>
      </footer>
    </form>
  </dialog.AlertDialog>
}

// A spoken length, which can be typed, timed with a stopwatch, or left to the guess.
pub view LengthField(label: Str, edit length: Length?, guess: Length) {
  var typed: Seconds? = @length.map(as_seconds)
  var is_timing = false

  task stopwatch {
    run while @is_timing

    began = Clock.monotonic()
    loop {
      await sleep(50ms)
      timed = ((Clock.monotonic() - began).ms() / 100).clamp(1, longest)
      (@length, @typed) = (timed, as_seconds(timed))
    }
  }

  <div class="length-field">
    <label>
      {label}
      <input
        inputmode="decimal"
        placeholder="about {in_seconds(guess)}"
        readonly={@is_timing}
        value={edit @typed}
        on.input={@length = Length.of(@typed?.units else 0)}
      />
    </label>
    <button type="button" class.primary={@is_timing} on.click={@is_timing = not @is_timing}>
      <Icon name={icons.timer}/>
      if @is_timing { "Stop" } else { "Time it" }
    </button>
  </div>
}

fn as_seconds(length: Length) -> Seconds { Tenth.units(length) }
