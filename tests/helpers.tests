// Helpers that several files of tests share.

import random
import /src/bundle { Fragment }

pub fn fragment(component: Str, text: Str) -> Fragment { Fragment { component, text } }

// Gives the texts to the components a, b, c and so on.
pub fn lettered(texts: [Text]) -> List<Fragment> {
  List.filled_by(texts.size, at => fragment("abcdef"[at..at + 1], texts[at]))
}

pub fn pick(edit rng: random.Rng, choices: [Text]) -> Text { choices[rng.below(choices.size)] }
