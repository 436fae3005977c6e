// The line of narration at the foot of each frame. A woman always teaches a boy and a man a girl,
// so each chapter has two tellings, and the master decides which.
import ./life { Chapter, Date }
import ./people { Sex }
import ./rhythm { Stroke }

fn telling(date: Date) -> (Chapter, Sex) { (date.chapter, people.playing(date, :master).sex) }

fn names(date: Date) -> (Str, Str) {
  (people.playing(date, :master).title, people.playing(date, :apprentice).title)
}

pub fn opening(date: Date) -> Text {
  (master, apprentice) = names(date)
  match telling(date) {
    (:arrival, _) => "Maud has worked alone for forty years. Today there is a boy in the way."
    (:showing_off, :woman) =>
      "{apprentice} has a flower named after his mistake, and has told everyone."
    (:showing_off, :man) =>
      "{apprentice} has been here a year, and has some improvements to suggest."
    (:growth_spurt, :woman) => "He has outgrown the crate, and doesn't know where his arms end."
    (:growth_spurt, :man) => "She has kicked the crate away, and asked for the big hammer."
    (:first_true, :woman) => "He has been practicing at night, on the water butt. She has heard."
    (:first_true, :man) => "She has run out of questions. {master} has asked if she is ill."
    (:stubble, :woman) => "Five springs go by. Something has started on his chin."
    (:stubble, :man) => "Five springs go by. She has put up her hair, with a nail."
    (:quarrel, :woman) => "He has a beard now, and with it, opinions."
    (:quarrel, :man) => "She has been to see how they do it in the city, and says so."
    (:first_miss, :woman) => "Seven springs go by. Her hammer seems heavier than it was."
    (:first_miss, :man) => "Seven springs go by. He says that someone has raised the anvil."
    (:spectacles, :woman) => "She has spectacles. They are, she says, for the sparks."
    (:spectacles, :man) => "He has found the old spectacles in a drawer. They fit, confound them."
    (:gift, :woman) => "Six springs go by. He hasn't slipped once, and she misses it."
    (:gift, :man) => "Six springs go by. He has nothing left to teach her, and is off his food."
    (:sitting_down, :woman) => "He has made a stool, for no reason, exactly her height."
    (:sitting_down, :man) => "She has fetched down the stool. It is, she says, to put things on."
    (:last_together, :woman) => "Five springs go by. She asks to be carried out to the anvil."
    (:last_together, :man) =>
      "Five springs go by. He asks if the pear is out. She wheels him to see."
    (:newcomer, :woman) => "{master} has had nobody to argue with all winter. Today there is a boy."
    (:newcomer, :man) => "{master} has worked alone all winter. Today there is a girl in the way."
  }
}

pub fn calling(date: Date) -> Text {
  match telling(date) {
    (:arrival, _) => "She taps a phrase, and the iron comes up red."
    (:newcomer, :woman) => "She teaches him the phrase, with every old mistake in its place."
    (:newcomer, :man) => "He teaches her the phrase, with every old mistake in its place."
    else => "{people.playing(date, :master).title} taps the phrase."
  }
}

pub fn filling(date: Date) -> Text {
  match telling(date) {
    (:first_miss, :woman) => "Her hammer hangs in the air. His is already there."
    (:first_miss, :man) => "His hammer stops halfway. Hers has been ready for a year."
    (:last_together, :woman) => "He carries the phrase, and leaves her one beat."
    (:last_together, :man) => "She carries the phrase, and waits for him at one beat."
    (_, :woman) => "She misses a beat. He puts it in, looking at something else."
    (_, :man) => "He misses a beat. She puts it in, and for once says nothing."
  }
}

pub fn answering(date: Date) -> Text {
  apprentice = people.playing(date, :apprentice).title
  match telling(date) {
    (:arrival, _) => "The boy answers, and it cools into color."
    (:last_together, :woman) => "He answers, as if she had played it all."
    (:last_together, :man) => "She answers, loud enough for him to hear."
    (:newcomer, :woman) => "{apprentice} answers. \"Who put all those in?\" Everyone did."
    (:newcomer, :man) => "{apprentice} answers. \"Is it meant to go like that?\" It is."
    else => "{apprentice} answers."
  }
}

pub fn fumbling(name: Str, stroke: Stroke) -> Text {
  match stroke {
    :ring => "{name} hits the wrong end of the anvil. It sprouts a bell."
    :bounce => "{name} lets the hammer bounce. It sprouts a pair of cherries."
    :sneeze => "{name} sneezes on the downstroke. It sprouts a burr."
    :drop => "{name} drops the hammer. It sprouts a horseshoe."
    :skid => "{name} skids clean off the edge. It sprouts, somehow, a herring."
    :backward => "{name} has the hammer the wrong way round. It sprouts a key."
    :thumb => "{name} finds a thumb. It sprouts thorns."
    :daydream => "{name} is watching someone go by with the bread. It sprouts a heart."
    :heavy | :light | :rest => panic("a fumble is an odd stroke")
  }
}

pub fn verdict(date: Date) -> Text {
  (master, apprentice) = names(date)
  match telling(date) {
    (:arrival, _) => "She thinks it over. Then, quite deliberately, she plays it back."
    (:showing_off, :woman) => "He waits to be admired. \"No,\" says {master}, and it drops off."
    (:showing_off, :man) => "\"That's one of them,\" she says. {master} waits until it falls off."
    (:growth_spurt, :woman) => "He starts to apologize. She is already playing it back."
    (:growth_spurt, :man) => "She blames the hammer. He borrows it, and gets the very same thing."
    (:first_true, :woman) => "Not a beat wrong. {master} nods, about a quarter of an inch."
    (:first_true, :man) =>
      "Every beat in its place. {master} goes to see about the coal for a while."
    (:stubble, :woman) => "She laughs until she has to hold the anvil, and plays it back."
    (:stubble, :man) => "She dares him to say a word. He doesn't. He plays it back instead."
    (:quarrel, :woman) => "He says he meant it. She says that's what is wrong with it."
    (:quarrel, :man) => "She says it's all the fashion. He says it can go back there, then."
    (:first_miss, :woman) => "She plays his mistake back. Neither of them mentions hers."
    (:first_miss, :man) => "He knows that trick. He did it himself once. He plays her slip back."
    (:spectacles, :woman) => "\"Steady as ever,\" says {master}. \"You are,\" says {apprentice}."
    (:spectacles, :man) =>
      "\"Did I drop one?\" says {master}. \"I didn't hear one fall,\" says {apprentice}."
    (:gift, :woman) => "She knows he did it on purpose. She plays it back anyway."
    (:gift, :man) => "\"Show me where I went wrong,\" she says. He does, and then wants supper."
    (:sitting_down, :woman) => "It takes four hands now. It is the best that they have grown."
    (:sitting_down, :man) => "He is only minding the stool, he says. She says it needs minding."
    (:last_together, :woman) => "The one beat that she still has is his first mistake."
    (:last_together, :man) => "He has let go of every blow but one: the first that she got wrong."
    (:newcomer, :woman) => "She has a remark ready. She puts it away, and plays his mistake back."
    (:newcomer, :man) => "He thinks it over. Then, quite deliberately, he plays it back."
  }
}
