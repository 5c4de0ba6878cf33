// A tour of frequency modulation, as systems to play and things to try with them.
import ./audio/envelope { Touch }
import ./rules/notation
import ./rules/system { System }

pub table Lesson | title: Str                 | touch: Touch {
  welcome        | "Welcome"                  | :steady
  planet         | "A lone planet"            | :steady
  moon           | "The first moon"           | :steady
  folding        | "Folding past zero"        | :steady
  brass          | "Brass"                    | :blown
  clarinet       | "Clarinet"                 | :blown
  missing        | "A pitch that isn't there" | :steady
  bell           | "Bell"                     | :struck
  piano          | "Electric piano"           | :struck
  gong           | "Gong"                     | :struck
  marimba        | "Marimba"                  | :struck
}

pub table advice(lesson: Lesson) -> Text {
  :welcome  => "Play the keys with one hand, and drag a moon with the other. Planets are heard, "
    + "and moons wobble whatever they orbit."
  :planet   => "A planet is one pure sine wave, so it makes one bar. Its orbit is its loudness. "
    + "Hold the note, and then give it a moon."
  :moon     => "Overtones fan out on both sides of the planet, spaced by the moon's speed. Pull "
    + "Rose outward to spread the fan."
  :folding  => "This fan is too wide to stay above zero. The dotted overtones below it fold "
    + "back, and land between the others."
  :brass    => "At equal speeds, folded overtones land on direct ones and merge. Point at a gold "
    + "bar to see them add up or cancel."
  :clarinet => "Speeds of 3 and 2 make only odd harmonics, which sound hollow. Wind Rose back to "
    + "1 to fill in the even ones."
  :missing  => "There's no bar at ×1, but your ear finds that pitch from the spacing. Switch off "
    + "retuning to hear it drop away from the key."
  :bell     => "At 7/5 the overtones are too scattered to point to a pitch, so it isn't retuned. "
    + "Wind Rose on to 3/2, and it clears."
  :piano    => "Azure is the warm body of the note, and Violet is the ping of the hammer. Open "
    + "Violet's curve to see its shape, and slide through Moment to watch it go."
  :gong     => "Moons of moons give each overtone a fan of its own. With awkward speeds they run "
    + "into hundreds. Try it an octave down."
  :marimba  =>
    "Rose's knock dies at once, and Azure's pure tone soon after. Choose Follow and play, "
      + "and then open their curves to change each shape."
}

table written(lesson: Lesson) -> Text {
  :welcome  => "azure-planet-1-45_rose-moon-3/2-22_jade-moonlet-3-8"
  :planet   => "azure-planet-1-40"
  :moon     => "azure-planet-4-30_rose-moon-1-6"
  :folding  => "azure-planet-1-45_rose-moon-3-20"
  :brass    => "azure-planet-1-45_rose-moon-1-42"
  :clarinet => "azure-planet-3-45_rose-moon-2-20"
  :missing  => "azure-planet-1-35_rose-moon-1/6-10"
  :bell     => "azure-planet-1-50_rose-moon-7/5-46"
  :piano    => "azure-planet-1-38_rose-moon-1-16_jade-planet-1-12_violet-moon-14-9-0-5-0"
  :gong     => "azure-planet-1-36_rose-moon-141/100-24_jade-moonlet-5/7-14_violet-moonlet-8/9-5"
    + "_amber-planet-3/5-14_pearl-moon-11/4-12"
  :marimba  => "azure-planet-1-45-0-20-0_rose-moon-3-20-0-4-0"
}

pub fn Lesson.system(self) -> System { notation.known(written(self)) }
