// The line of narration at the foot of each frame.
import ./life { Chapter }
import ./rhythm { Stroke }

pub table opening(chapter: Chapter) -> Str {
  :arrival       => "Maud has worked alone for forty years. Today there is a boy in the way."
  :showing_off   => "Tam has a flower named after his mistake, and has told everyone."
  :growth_spurt  => "He has outgrown the crate, and doesn't know where his arms end."
  :first_true    => "He has been practicing at night, on the water butt. She has heard."
  :stubble       => "Five springs go by. Something has started on his chin."
  :quarrel       => "He has a beard now, and with it, opinions."
  :first_miss    => "Seven springs go by. Her hammer seems heavier than it was."
  :spectacles    => "She has spectacles. They are, she says, for the sparks."
  :gift          => "Six springs go by. He hasn't slipped once, and she misses it."
  :sitting_down  => "He has made a stool, for no reason, exactly her height."
  :last_together => "Five springs go by. She asks to be carried out to the anvil."
  :newcomer      => "Tam has worked alone all winter. Today there is a girl in the way."
}

pub table calling(chapter: Chapter) -> Str {
  :arrival  => "She taps a phrase, and the iron comes up red."
  :newcomer => "He teaches her the phrase, with every old mistake in its place."
  else      => "Maud taps the phrase."
}

pub table filling(chapter: Chapter) -> Str {
  :first_miss    => "Her hammer hangs in the air. His is already there."
  :last_together => "He carries the phrase, and leaves her one beat."
  else           => "She misses a beat. He puts it in, looking at something else."
}

pub table answering(chapter: Chapter) -> Str {
  :arrival       => "The boy answers, and it cools into color."
  :last_together => "He answers, as if she had played it all."
  :newcomer      => "Wren answers. \"Is it meant to go like that?\" It is."
  else           => "Tam answers."
}

pub fn fumbling(name: Str, stroke: Stroke) -> Text {
  match stroke {
    :ring => "{name} hits the wrong end of the anvil. It sprouts a bell."
    :bounce => "{name} lets the hammer bounce. It sprouts a pair of cherries."
    :sneeze => "{name} sneezes on the downstroke. It sprouts a burr."
    :drop => "{name} drops the hammer. It sprouts a horseshoe."
    :skid => "{name} skids clean off the edge. It sprouts, somehow, a herring."
    :backward => "{name} has the hammer the wrong way round. It sprouts a key."
    :thumb => "{name} finds a thumb. It sprouts thorns."
    :daydream => "{name} is watching someone go by with the bread. It sprouts a heart."
    :heavy | :light | :rest => panic("a fumble is an odd stroke")
  }
}

pub table verdict(chapter: Chapter) -> Str {
  :arrival       => "She thinks it over. Then, quite deliberately, she plays it back."
  :showing_off   => "He waits to be admired. \"No,\" says Maud, and it drops off."
  :growth_spurt  => "He starts to apologize. She is already playing it back."
  :first_true    => "Not a beat wrong. Maud nods, about a quarter of an inch."
  :stubble       => "She laughs until she has to hold the anvil, and plays it back."
  :quarrel       => "He says he meant it. She says that's what is wrong with it."
  :first_miss    => "She plays his mistake back. Neither of them mentions hers."
  :spectacles    => "\"Steady as ever,\" says Maud. \"You are,\" says Tam."
  :gift          => "She knows he did it on purpose. She plays it back anyway."
  :sitting_down  => "It takes four hands now. It is the best that they have grown."
  :last_together => "The one beat that she still has is his first mistake."
  :newcomer      => "He thinks it over. Then, quite deliberately, he plays it back."
}
