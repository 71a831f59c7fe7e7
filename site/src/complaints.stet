// What the shades have to say for themselves.
import ./rules/longings { Longing }

pub type Mood = queuing | idle | squashed | damp | thrilled(Longing) | soaked | arriving

pub fn lines_for(mood: Mood) -> List<Text> {
  match mood {
    :queuing => [
      "I've been in this queue since the Bronze Age.",
      "Is this the line for Elysium?",
      "I was told there'd be a tunnel.",
      "That man died after me.",
      "Has anyone got change for an obol?",
    ]
    :idle => [
      "I paid for a seat.",
      "Are we nearly hereafter yet?",
      "Is there a trolley service?",
      "I think I left the oven on.",
      "I wouldn't be seen dead on this boat.",
      "Do stop wailing, Gerald.",
      "He never says a word, does he?",
    ]
    :squashed => [
      "Madam, you are standing in me.",
      "Whose elbow is this? I've got three.",
      "I had more room in the urn.",
      "Is the water meant to be that close?",
      "I can't breathe. Well, still.",
    ]
    :damp => [
      "My shroud is getting wet.",
      "Not again. This is how I got here.",
      "Should the floor be a wall?",
    ]
    :soaked => [
      "I want my obol back!",
      "I shall be writing to Hades.",
      "I'll catch my death!",
      "I was only LOOKING.",
      "The BACK of the queue?",
      "Knee deep! We could have walked!",
      "One star.",
    ]
    :arriving => ["Is that it? A field?", "Mother! You haven't changed.", "Does one tip?"]
    :thrilled(longing) => cries_for(longing)
  }
}

table cries_for(longing: Longing) -> List<Text> {
  :dogs    => ["DOG!", "Who's a good boy? Who WAS a good boy?", "Biscuit? Is that you?"]
  :bread   => ["It's still warm!", "Oh, the crust on it.", "Was anybody buried with butter?"]
  :rain    => ["I can smell the pavement!", "And to think I used to go indoors.", "The garden needed that."]
  :gossip  => ["She did WHAT?", "With the vicar?", "Hush, I can't make out the names."]
  :gardens => ["That wants deadheading.", "Who's watering my tomatoes?", "I only want a cutting."]
  :music   => ["That's our song!", "I've still got the knees for it.", "Flat. Oh, beautifully flat."]
}
