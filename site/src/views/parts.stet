// Small pieces that several views share.
import icons { Icon }
import ../rules/phrases { PhraseId }

// A phrase has the same hue wherever it's shown. Steps of about the golden angle keep neighbors
// apart.
pub fn hue(phrase: PhraseId) -> Int { (phrase.floor_mod(360) * 137 + 40) % 360 }

pub view Arabic(text: Str) {
  <bdi class="arabic" lang="ar" dir="rtl">{text}</bdi>
}

pub view IconButton(icon: icons.Drawing, label: Str, ...button) {
  <button type="button" class="ghost icon" aria-label={label} data-tip={label} ...>
    <Icon name={icon}/>
  </button>
}
