// Inputs and facts that the tests of several modules share.
import ./life { Date }
import ./packet { Packet }
import ./rhythm { Phrase }

// Drawing every frame of a spring is slow, so this has only a few furrows' worth of beats.
pub type ShortPhrase = Phrase where it.size <= 40

// Playing a spring on a simulated terminal is slower still.
pub type TinyPhrase = Phrase where it.size <= 16

// A newcomer's spring ends one life and begins the next, so the second life adds only eleven.
pub const springs_in_first_life = 12
pub const springs_in_two_lives = 23

pub const smiths_in_turn: List<Text> = [
  "Maud", "Tam", "Wren", "Ivo", "Nell", "Hob", "Ada", "Kit", "Bess", "Odo", "Jill", "Ned",
]

pub fn packet_on(first: Phrase, date: Date) -> Packet {
  packet.packets(life.line(first).filter(spring => spring.date == date))[0]
}
