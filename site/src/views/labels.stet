// How rows and pieces are told apart, all over the page.

pub fn number(phrase: Int) -> Text { "{phrase + 1}" }

pub fn letter(translation: Int) -> Text { "{Char(u8(65 + translation))}" }

pub fn pair(phrase: Int, translation: Int) -> Text { "{number(phrase)}–{letter(translation)}" }

// The first ten pieces get evenly spaced hues, with neighbors far apart. Later ones fill the gaps.
pub fn hue(piece: Int) -> Int { (25 + piece * 108 + piece / 10 * 18) % 360 }
