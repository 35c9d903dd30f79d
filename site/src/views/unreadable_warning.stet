// The warning that some saved lessons can't be read, which offers each such text.
import icons { Icon }
import ../state/unreadable

pub view UnreadableWarning() {
  if unreadable.texts.is_empty() { return }

  <section class="alert warning" aria-label="Unreadable lessons">
    <p>
      "Some lessons that were saved in this browser couldn’t be read. To get back any that can be, download the text, and give it to “Open a file” under Lessons."
    </p>
    <ul tabindex="-1">
      for at, text in unreadable.texts key at { <TextRow text={text} number={at + 1}/> }
    </ul>
  </section>
}

view TextRow(text: Str, number: Int) {
  <li class="row">
    <span>"Text {number}" <small>"{text.size.ceil_div(1000).with_commas()} KB"</small></span>
    <button
      class="small"
      aria-label="Download unreadable text {number}"
      on.click={unreadable.download(text, number)}
    >
      <Icon name={icons.download}/>"Download"
    </button>
    <button
      class="small"
      aria-label="Discard unreadable text {number}"
      on.click={unreadable.discard(text, number)}
    >
      <Icon name={icons.trash_2}/>"Discard…"
    </button>
  </li>
}
