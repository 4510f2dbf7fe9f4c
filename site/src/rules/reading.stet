// Guesses the apartment and the symptom from a tenant's own words, to save the clerk some clicks.
import ./building { Address, Building }
import ./report { Symptom }

// The first symptom that has one of its phrases in the message wins, so the dangerous ones and the
// specific ones come first.
const clues: List<(Symptom, List<Text>)> = [
  (:sparks, ["spark", "burning", "smoke", "scorch", "electric shock"]),
  (:no_power, ["no power", "power is out", "power cut", "no electricity", "blackout"]),
  (:flicker, ["flicker", "lights dim", "lights dip"]),
  (:dead_outlet, ["outlet", "socket"]),
  (:no_water, ["no water", "no cold water", "no hot water", "pressure", "trickle"]),
  (:slow_drain, ["drain", "clog", "blocked", "backing up", "gurgl"]),
  (:leak, ["leak", "drip", "puddle", "burst", "water", "wet", "damp", "stain"]),
  (:no_heat, ["heat", "cold", "freezing", "radiator"]),
]

pub fn symptom_in(message: Str) -> Symptom? {
  // A phrase has to start a word, or "theater" would be about heat.
  text = " {words(message).join(" ")}"
  (symptom, _) = try clues.first_where(((_, phrases)) => phrases.any(it => text.contains(" {it}")))
  if symptom == :leak and text.contains(" ceiling") { :wet_ceiling } else { symptom }
}

// A message that names two apartments could be from either, so it gets no guess.
pub fn home_in(building: Building, message: Str) -> Address? {
  named = words(message).filter_map(word => building.find(word))
  first = try named.first()
  if named.all(home => home == first) { first } else { none }
}

fn words(message: Str) -> List<Text> {
  var spaced = ""
  for letter in message.lower_ascii().chars {
    spaced.push_char(if letter is 'a'..='z' | '0'..='9' { letter } else { ' ' })
  }

  spaced.words().list().map(word => Text(word))
}

expect symptom_in("Water is coming through the CEILING!") == :wet_ceiling
expect symptom_in("The ceiling light flickers") == :flicker
expect symptom_in("A smell of burning from the outlet") == :sparks
expect symptom_in("There's no cold water") == :no_water
expect symptom_in("The radiators are cold") == :no_heat
expect symptom_in("My window won't shut") is none

test "an apartment is only guessed if just one is named" {
  block = Building("Test House", 5, 4)
  expect home_in(block, "Hi, it's apt. 3b. Yes, 3B.") == Address { floor: 3, door: 2 }
  expect home_in(block, "4B's bath is leaking into 3B") is none
  expect home_in(block, "It's 13B, or 9A") is none
}
