// The lesson's title, the tabs for its screens, and Undo.
import icons { Icon }
import widgets/tabs
import ../rules/wording { what_it_follows }
import ../state/forms
import ../state/studio
import ./parts { IconButton }

pub table Screen | label: Str {
  phrases        | "Phrases"
  timeline       | "Timeline"
  script         | "Script"
}

pub view TopBar(edit screen: Screen) {
  <header class="top-bar">
    <div class="title">
      <span class="logo"><Icon name={icons.footprints}/></span>
      <hgroup>
        <p>"Listen and Repeat"</p>
        <h1 dir="auto">{studio.current.title}</h1>
        if what_it_follows(studio.shelf, studio.open_id) is some(follows) {
          <small class="follows muted">{follows}</small>
        }
      </hgroup>
      <IconButton icon={icons.pencil} label="Rename" on.click={forms.open(:rename)}/>
    </div>
    <tabs.Tabs
      id="screens"
      aria-label="Screens"
      items={Screen.all}
      selected={@screen}
      on.select={@screen = value}
    >
      view label(tab) { {tab.label} }
    </tabs.Tabs>
    <div class="tools">
      <IconButton
        icon={icons.undo_2}
        label="Undo"
        disabled={not studio.can_undo}
        on.click={studio.undo_change()}
      />
      <IconButton
        icon={icons.redo_2}
        label="Redo"
        disabled={not studio.can_redo}
        on.click={studio.redo_change()}
      />
      <IconButton icon={icons.info} label="Help" class="wide-only" on.click={forms.open(:help)}/>
      <button class="ghost" aria-label="Lessons" on.click={forms.open(:lessons)}>
        <Icon name={icons.library}/><span class="wide-only">"Lessons"</span>
      </button>
    </div>
  </header>
}
