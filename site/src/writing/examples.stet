// Puzzles to start from. Each shows something different that can happen.
import ../rules/roles { Role }
import ./draft { Draft }

pub table Example | title: Str | summary: Str {
  tavuli          | "Tavuli"   | "A dozen phrases with a hidden second answer"
  swahili         | "Swahili"  | "Real verbs, and only one answer"
  orrem           | "Orrem"    | "One meaning with two spellings"
  kesh            | "Kesh"     | "Two pieces that are never seen apart"
  hanu            | "Hanu"     | "Whole sentences, where roles say who does what"
  babel           | "Babel"    | "Too many answers to count"
}

// A line has a phrase, then the translation that's printed beside it, and then that one's tags.
// Slashes divide those into a subject, a verb and an object.
table lines(example: Example) -> Str {
  :tavuli  => """
    na-mula       | your bird        | your bird
    sefi-ri       | small houses     | small house plural
    ki-toko zan   | my birds         | my bird plural
    na-wenu-sh    | baskets          | basket plural
    mula-ri zan   | my house         | my house
    ki-sefi       | in your baskets  | in your basket plural
    na-toko       | your small boat  | your small boat
    wenu-ri       | my boat          | my boat
    ki-mula obe   | birds            | bird plural
    na-sefi-ri    | your red house   | your red house
    toko-ri obe   | in my basket     | in my basket
    ki-wenu-ri-sh | red boats        | red boat plural
    """
  :swahili => """
    ni-na-cheza | you will sing  | you future sing
    u-li-pika   | I played       | i past play
    tu-ta-cheza | I cooked       | i past cook
    ni-li-pika  | we are playing | we present play
    u-ta-imba   | I will play    | i future play
    tu-na-cheza | you cooked     | you past cook
    ni-ta-cheza | you played     | you past play
    ni-li-cheza | I sang         | i past sing
    ni-li-imba  | I am playing   | i present play
    u-li-cheza  | we will play   | we future play
    """
  :orrem   => """
    dak        | in the wells   | in well plural
    dak-lar    | my goat        | my goat
    dak-im     | in my tent     | in my tent
    sel-ler    | a goat         | goat
    sel-ler-tu | tents          | tent plural
    orm-lar    | in the tent    | in tent
    orm-im-tu  | goats          | goat plural
    orm-tu     | my well        | my well
    sel-im     | wells          | well plural
    """
  :kesh    => """
    hama          | the moon rises slowly  | moon rise slowly
    hama tiv      | the wolf sleeps        | wolf sleep
    hama ush      | a wolf                 | wolf
    orro tiv      | the river sleeps       | river sleep
    lun ek-sa     | the wolf sings         | wolf sing
    orro ek-sa    | the river rises slowly | river rise slowly
    """
  :hanu    => """
    Sava mesi tolu.    | The cats chase the bird.   | cat plural / chase / bird
    Nuri paru-n.       | The dog sees the big bird. | dog / see / big bird
    Kela paru-n mesi.  | The dog sleeps.            | dog / sleep
    Sava paru tolu bo. | The cats see the children. | cat plural / see / child plural
    Kela tolu-n ena.   | The dog sees the cat.      | dog / see / cat
    Nuri tolu.         | The dog chases the child.  | dog / chase / child
    Sava tolu mesi.    | The big child sleeps.      | big child / sleep
    Kela paru mesi-n.  | The big dog sees the bird. | big dog / see / bird
    Nuri ena bo.       | The cat chases the birds.  | cat / chase / bird plural
    Sava paru bo tolu. | The birds sleep.           | bird plural / sleep
    Sava ena-n mesi-n. | The cat sees the dog.      | cat / see / dog
    Kela ena tolu.     | The child chases the dogs. | child / chase / dog plural
    """
  :babel   => """
    ash  | water | water
    belu | stone | stone
    dim  | fire  | fire
    enna | bread | bread
    gul  | star  | star
    kip  | river | river
    moro | tower | tower
    sava | wind  | wind
    """
}

pub fn Example.draft(self) -> Draft {
  var draft = Draft()
  draft.title = @title
  draft.allows_synonyms = self == :orrem
  for line in lines(self).lines() {
    [phrase, translation, tags] = line.split('|').list() else panic("a line has three columns")
    _ = draft.add_phrase(phrase.trim())
    parts = tags.split('/').list().map(part => part.words().list().map(tag => Text(tag)))
    roles = List.filled_by(parts.size, at => List.filled(parts[at].size, Role.all[at])).flatten()
    _ = draft.add_translation(
      translation.trim(),
      parts.flatten(),
      roles: if parts.size > 1 { roles } else { [] },
    )
  }

  draft
}
