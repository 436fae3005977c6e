// What the seedsman prints on a packet: the variety's name, and how to sow it.
import ./life { Chapter, Date, Mistake }
import ./people { Sex }
import ./rhythm { Phrase, Stroke }

pub data Variety { name: Text, latin: Text }

// A variety is named for the newest of the mistakes in its phrase, which come oldest first.
pub fn variety(phrase: [Stroke], mistakes: [Mistake]) -> Variety {
  newest = mistakes.last()?.stroke
  (epithet, names) = if newest is some(stroke) { names_after(stroke) } else { wild_names }
  older = older_of_its_kind(mistakes)
  name = if newest is some(stroke) and older > 0 {
    later_name(stroke, older - 1)
  } else {
    pick(names, phrase)
  }

  Variety { name: "'{name}'", latin: "Incudia {epithet}" }
}

// How many older varieties were named for the same kind of mistake as the newest.
fn older_of_its_kind(mistakes: [Mistake]) -> Size {
  newest = mistakes.last() else return 0
  mistakes[..mistakes.size - 1].count(mistake => mistake.stroke == newest.stroke)
}

// A name is chosen by the newest mistake's kind and by that count. The variety that a spring
// announces never agrees in both with one that has had a packet.
pub proof fn varieties_are_counted_apart(first: Phrase, earlier: Int, later: Int) {
  require 0 <= earlier <= later < life.dates.size

  claim if life.line(first) returns springs
      and springs[later].kept_mistake() is some(newest)
      and springs[later].handed_down() returns mistakes
      and springs[earlier].inherited.last()?.stroke == newest.stroke {
    older_of_its_kind(springs[earlier].inherited) < older_of_its_kind(mistakes)
  }

  if life.line(first) returns springs
      and springs[later].kept_mistake() is some(newest)
      and springs[later].handed_down() returns mistakes
      and springs[earlier].inherited.last()?.stroke == newest.stroke {
    a_longer_history_counts_more(springs[earlier].inherited, mistakes)
  }
}

proof fn a_longer_history_counts_more(short: [Mistake], long: [Mistake]) {
  require 0 < short.size < long.size
  require every at in 0..short.size { short[at].stroke == long[at].stroke }
  require short[short.size - 1].stroke == long[long.size - 1].stroke

  spec kind = long[long.size - 1].stroke
  claim short[..short.size - 1].count(mistake => mistake.stroke == kind)
    < long[..long.size - 1].count(mistake => mistake.stroke == kind)
}

// The later names are used in turn, and are numbered when they come round again.
fn later_name(stroke: Stroke, turn: Size) -> Text {
  names = later_names(stroke)
  name = names[turn % names.size]
  if turn < names.size { name } else { "{name} {turn / names.size + 1}" }
}

// The wording differs from one phrase to another, and never from one run to another.
fn pick(choices: [Text], phrase: [Stroke]) -> Text { choices[rhythm.seed(phrase) % choices.size] }

const wild_names: (Text, List<Text>) =
  ("vulgaris", ["Maud's Old Plain", "Early Cinder", "Common Clinker", "Forge Wonder"])

// No name says whose mistake it was, since any of them may fall to any apprentice.
table names_after(stroke: Stroke) -> (Text, List<Text>) {
  :ring     => ("sonans", ["Wrong-End Bell", "Wake-the-Village"])
  :bounce   => ("geminata", ["Twice Shy", "Hiccup Cherry"])
  :sneeze   => ("sternutans", ["Bless You", "Sootsneeze"])
  :drop     => ("cadens", ["Butterfingers", "Lucky Toe"])
  :skid     => ("lubrica", ["Slippery Herring", "One That Got Away"])
  :backward => ("inversa", ["Backdoor Key", "Other End, Dear"])
  :thumb    => ("dolorosa", ["Black Thumb", "Language, Please"])
  :daydream => ("somnians", ["Baker's Daughter", "Miles Away"])
  else      => wild_names
}

// These leave room in the panel for a number, which some of the first names don't.
table later_names(stroke: Stroke) -> List<Text> {
  :ring     => ["Ding Dong", "Early Matins", "Dinner Gong"]
  :bounce   => ["Double Take", "Two for Tea", "Said It Twice"]
  :sneeze   => ["Hay Fever", "Pepper Pot", "Pardon Me"]
  :drop     => ["Mind Your Feet", "Windfall", "Dropped Stitch"]
  :skid     => ["Red Herring", "Near Miss", "Gone Fishing"]
  :backward => ["Topsy-Turvy", "Widdershins", "Left-Hand Latch"]
  :thumb    => ["Sore Point", "Rule of Thumb", "Purple Emperor"]
  :daydream => ["Woolgatherer", "Moonstruck", "Warm Loaf"]
  else      => []
}

pub table growth(stroke: Stroke) -> Str {
  :heavy    => "stem"
  :light    => "leaf"
  :rest     => "tendril"
  :ring     => "bell"
  :bounce   => "cherries"
  :sneeze   => "burr"
  :drop     => "horseshoe"
  :skid     => "herring"
  :backward => "key"
  :thumb    => "thorns"
  :daydream => "heart"
}

pub fn advice(date: Date, phrase: Phrase) -> Text {
  pick(advice_for(date.chapter, people.playing(date, :master).sex), phrase)
}

// Like the story, the advice has one telling for a woman who teaches a boy, and one for a man and a
// girl.
table advice_for(chapter: Chapter, master: Sex) -> List<Text> {
  :arrival       | _      => [
    "Arrives small, in someone else's boots. Set near a fire and feed often. Do not expect thanks.",
    "Seedlings may turn up on the step unasked. Bring indoors for one night only. Repeat nightly.",
  ]
  :showing_off   | :woman => [
    "Bolts if praised. Pinch back firmly, then leave a bun where it will be found.",
    "Having flowered once by accident, will try it on purpose. Thin with a look.",
  ]
  :showing_off   | :man   => [
    "Will climb anything, and tell it how to stand. Give it a wall that does not mind.",
    "A vigorous grower, chiefly in questions. Answer one in three, and let the rest go to seed.",
  ]
  :growth_spurt  | :woman => [
    "Shoots up overnight, mostly elbows. Allow more room than seems fair. Move the crockery.",
    "Leggy in its third year. Let down the apron, and pretend it was always that long.",
  ]
  :growth_spurt  | :man   => [
    "Outgrows its pot without asking. Leave a larger one lying about, as if by chance.",
    "Reaches for the top shelf in its third year. Do not help. Stand underneath.",
  ]
  :first_true    | :woman => [
    "Comes true in the fourth year. Say nothing. Tell the whole market on Saturday.",
    "Has taken root. The grower may find something in her eye. This is smoke.",
  ]
  :first_true    | :man   => [
    "Goes quiet just before it flowers. Resist the urge to dig it up and look.",
    "Now stands without a cane. The grower may keep the cane. He will know why.",
  ]
  :stubble       | :woman => [
    "A light fuzz on the lower parts is not mildew. It is kindest not to mention it.",
    "Old enough to plant out in town. If it will not go, do not ask why. Buy a second chair.",
  ]
  :stubble       | :man   => [
    "Admirers will come to the gate. The grower should be seen sharpening something.",
    "Hardy now, and prickly if told so. Admire it from the far side of the yard.",
  ]
  :quarrel       | :woman => [
    "Two strong roots in one pot will knock. Expect a frost until Thursday. Water both with tea.",
    "Resents staking, and says so. Loosen the ties. It leans the same way regardless.",
  ]
  :quarrel       | :man   => [
    "Travels well, and comes home unbearable. Keep its bed aired, and do not say that you did.",
    "Will not be trained along the old wire. Recall, in private, that neither would you.",
  ]
  :first_miss    | :woman => [
    "Gaps may appear in an old row. Sow into them quietly. There is no need to tell the row.",
    "The parent plant may skip a beat in cold springs. Stand a little closer than before.",
  ]
  :first_miss    | :man   => [
    "Old wood drops a bud here and there. Fill the gap. It once filled gaps itself, and will know.",
    "Where the hedge thins, let the young growth through. The hedge knows, and is obliged.",
  ]
  :spectacles    | :woman => [
    "Best grown in pairs, one holding up the other. From the lane, nobody can tell which.",
    "Old stock needs more light. Move the lamp, and say that it is for you.",
  ]
  :spectacles    | :man   => [
    "Write the labels larger every year. Blame the ink.",
    "Comes to resemble the plant that it was cut from, down to the squint. Do not point this out.",
  ]
  :gift          | :woman => [
    "Too well grown to slip by chance. Will still do it, if someone needs a thing to correct.",
    "Keep back a few mistakes for lean years. They are the part she always liked.",
  ]
  :gift          | :man   => [
    "An old grower wilts with nothing to tend. Leave him one weed, where he can reach it.",
    "Ask the way now and then, though you laid the path. It does him more good than soup.",
  ]
  :sitting_down  | :woman => [
    "Prefers a low seat in a warm corner. Do the lifting early, before it is awake to object.",
    "Shelter from the north. If it asks who did the work, say that it did. This is true.",
  ]
  :sitting_down  | :man   => [
    "Will not be moved to the bench. Put the bench where it is going to land.",
    "Top-heavy with age. Prop from behind, while disagreeing about something else.",
  ]
  :last_together | :woman => [
    "One seed is enough, if someone knows the rest. Sit with it until the light goes.",
    "Flowers late, and once. Leave the other jobs. They will keep, and this will not.",
  ]
  :last_together | :man   => [
    "Drops every leaf but the one that you gave it. Do not sweep up just yet.",
    "Needs nothing more now. Go out to it anyway, and take both cups.",
  ]
  :newcomer      | :woman => [
    "Just when the bed is cleared, something comes up in it, hungry. Get the crate down.",
    "You will hear yourself say what was said to you. This is how it seeds. Let it.",
  ]
  :newcomer      | :man   => [
    "Sow exactly as shown, mistakes and all. Arrives small, in someone else's boots. Set near a fire.",
    "Perennial. Dies back, and comes up in other hands. Do not weed out the mistakes.",
  ]
}
