// What the seedsman prints on a packet: the variety's name, and how to sow it.
import ./life { Chapter, Mistake }
import ./rhythm { Phrase, Stroke }

pub data Variety { name: Text, latin: Text }

// A variety is named for the newest of the mistakes in its phrase, which come oldest first.
pub fn variety(phrase: [Stroke], mistakes: [Mistake]) -> Variety {
  newest = mistakes.last()?.stroke
  (epithet, names) = if newest is some(stroke) { names_after(stroke) } else { wild_names }
  older = older_of_its_kind(mistakes)
  name = if newest is some(stroke) and older > 0 {
    later_name(stroke, older - 1)
  } else {
    pick(names, phrase)
  }

  Variety { name: "'{name}'", latin: "Incudia {epithet}" }
}

// How many older varieties were named for the same kind of mistake as the newest.
fn older_of_its_kind(mistakes: [Mistake]) -> Size {
  newest = mistakes.last() else return 0
  mistakes[..mistakes.size - 1].count(mistake => mistake.stroke == newest.stroke)
}

// The later names are used in turn, and are numbered when they come round again.
fn later_name(stroke: Stroke, turn: Size) -> Text {
  names = later_names(stroke)
  name = names[turn % names.size]
  if turn < names.size { name } else { "{name} {turn / names.size + 1}" }
}

// The wording differs from one phrase to another, and never from one run to another.
fn pick(choices: [Text], phrase: [Stroke]) -> Text { choices[rhythm.seed(phrase) % choices.size] }

const wild_names: (Text, List<Text>) =
  ("vulgaris", ["Maud's Old Plain", "Early Cinder", "Common Clinker", "Forge Wonder"])

// No name says whose mistake it was, since any of them may fall to the newcomer.
table names_after(stroke: Stroke) -> (Text, List<Text>) {
  :ring     => ("sonans", ["Wrong-End Bell", "Wake-the-Village"])
  :bounce   => ("geminata", ["Twice Shy", "Hiccup Cherry"])
  :sneeze   => ("sternutans", ["Bless You", "Sootsneeze"])
  :drop     => ("cadens", ["Butterfingers", "Lucky Toe"])
  :skid     => ("lubrica", ["Slippery Herring", "One That Got Away"])
  :backward => ("inversa", ["Backdoor Key", "Other End, Dear"])
  :thumb    => ("dolorosa", ["Black Thumb", "Language, Please"])
  :daydream => ("somnians", ["Baker's Daughter", "Miles Away"])
  else      => wild_names
}

// These leave room in the panel for a number, which some of the first names don't.
table later_names(stroke: Stroke) -> List<Text> {
  :ring     => ["Ding Dong", "Early Matins", "Dinner Gong"]
  :bounce   => ["Double Take", "Two for Tea", "Said It Twice"]
  :sneeze   => ["Hay Fever", "Pepper Pot", "Pardon Me"]
  :drop     => ["Mind Your Feet", "Windfall", "Dropped Stitch"]
  :skid     => ["Red Herring", "Near Miss", "Gone Fishing"]
  :backward => ["Topsy-Turvy", "Widdershins", "Left-Hand Latch"]
  :thumb    => ["Sore Point", "Rule of Thumb", "Purple Emperor"]
  :daydream => ["Woolgatherer", "Moonstruck", "Warm Loaf"]
  else      => []
}

pub table growth(stroke: Stroke) -> Str {
  :heavy    => "stem"
  :light    => "leaf"
  :rest     => "tendril"
  :ring     => "bell"
  :bounce   => "cherries"
  :sneeze   => "burr"
  :drop     => "horseshoe"
  :skid     => "herring"
  :backward => "key"
  :thumb    => "thorns"
  :daydream => "heart"
}

pub fn advice(chapter: Chapter, phrase: Phrase) -> Text { pick(advice_for(chapter), phrase) }

table advice_for(chapter: Chapter) -> List<Text> {
  :arrival       => [
    "Arrives small, in someone else's boots. Set near a fire and feed often. Do not expect thanks.",
    "Seedlings may turn up on the step unasked. Bring indoors for one night only. Repeat nightly.",
  ]
  :showing_off   => [
    "Bolts if praised. Pinch back firmly, then leave a bun where it will be found.",
    "Having flowered once by accident, will try it on purpose. Thin with a look.",
  ]
  :growth_spurt  => [
    "Shoots up overnight, mostly elbows. Allow more room than seems fair. Move the crockery.",
    "Leggy in its third year. Let down the apron, and pretend it was always that long.",
  ]
  :first_true    => [
    "Comes true in the fourth year. Say nothing. Tell the whole market on Saturday.",
    "Has taken root. The grower may find something in her eye. This is smoke.",
  ]
  :stubble       => [
    "A light fuzz on the lower parts is not mildew. It is kindest not to mention it.",
    "Old enough to plant out in town. If it will not go, do not ask why. Buy a second chair.",
  ]
  :quarrel       => [
    "Two strong roots in one pot will knock. Expect a frost until Thursday. Water both with tea.",
    "Resents staking, and says so. Loosen the ties. It leans the same way regardless.",
  ]
  :first_miss    => [
    "Gaps may appear in an old row. Sow into them quietly. There is no need to tell the row.",
    "The parent plant may skip a beat in cold springs. Stand a little closer than before.",
  ]
  :spectacles    => [
    "Best grown in pairs, one holding up the other. From the lane, nobody can tell which.",
    "Old stock needs more light. Move the lamp, and say that it is for you.",
  ]
  :gift          => [
    "Too well grown to slip by chance. Will still do it, if someone needs a thing to correct.",
    "Keep back a few mistakes for lean years. They are the part she always liked.",
  ]
  :sitting_down  => [
    "Prefers a low seat in a warm corner. Do the lifting early, before it is awake to object.",
    "Shelter from the north. If it asks who did the work, say that it did. This is true.",
  ]
  :last_together => [
    "One seed is enough, if someone knows the rest. Sit with it until the light goes.",
    "Flowers late, and once. Leave the other jobs. They will keep, and this will not.",
  ]
  :newcomer      => [
    "Sow exactly as shown, mistakes and all. Arrives small, in someone else's boots. Set near a fire.",
    "Perennial. Dies back, and comes up in other hands. Do not weed out the mistakes.",
  ]
}
