// What several modules' tests share.
import random

pub const three_speed: Str = embed "../examples/three-speed.txt"
pub const eight_speed: Str = embed "../examples/eight-speed.txt"
pub const gear_set = "gearset single sun a 30 ring input 70 carrier output"

// Each example's gears, from the lowest, with reverse last.
pub const three_speed_gears: List<Text> = [
  "forward low", "forward band", "forward direct", "direct low",
]

pub const eight_speed_gears: List<Text> = [
  "A B C", "A B E", "B C E", "B D E", "B C D", "C D E", "A C D", "A D E", "A B D",
]

pub const examples: List<(Text, List<Text>)> = [
  (three_speed, three_speed_gears),
  (eight_speed, eight_speed_gears),
]

pub fn lines_of(reply: Str, start: Str) -> List<Text> {
  reply.lines().filter(line => line.starts_with(start)).map(line => Text(line))
}

// Returns the number called `name` in the first line of a reply that begins with `start`.
pub fn field(reply: Str, start: Str, name: Str) -> Int? {
  line = try reply.lines().first_where(line => line.starts_with(start))
  value = try line.words().filter_map(word => word.strip_prefix("{name}=")).first()
  value.to_int()
}

// Like `field`, for a number that has to be there.
pub fn number(reply: Str, start: Str, name: Str) -> Int {
  field(reply, start, name) else panic("the reply has no {name}")
}

pub fn pick<T: Copy>(edit rng: random.Rng, choices: [T]) -> T { choices[rng.below(choices.size)] }

// Whether a run's reply shows a gear that took hold with no flare or slip.
pub fn is_clean(reply: Str) -> Bool {
  reply.contains("engaged") and not reply.contains("flare") and not reply.contains("slip")
}
