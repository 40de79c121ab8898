// How rows and pieces are told apart, all over the page.

pub fn number(phrase: Int) -> Text { "{phrase + 1}" }

pub fn letter(translation: Int) -> Text { "{Char(u8(65 + translation))}" }

pub fn pair(phrase: Int, translation: Int) -> Text { "{number(phrase)}–{letter(translation)}" }

// Steps of about the golden angle keep the hues of neighboring pieces far apart.
pub fn hue(piece: Int) -> Int { (piece * 137 + 25) % 360 }
