// The line under the touches, which says what becomes of a note once it's played.
import ../audio/envelope { Touch }
import ../rules/instrument { Instrument }
import ../rules/system { Body }
import ../spectrum/views { View }
import ../workbench

// What a struck note's moons do as it fades.
type Moons = absent | mellowing | leaned_on

// Which bodies are heard to follow their curves. Moons that only fall just hasten the mellowing.
type Curves = flat | falling_moons | planets_or_rises

pub live text = describe(workbench.touch, workbench.instrument, workbench.shaped, views.chosen)

// `shaped` has the bodies that are heard to rise or fall.
fn describe(touch: Touch, played: Instrument, shaped: [Body], charted: View) -> Text {
  curves = curves_of(shaped)
  bars = if charted == :full { "bars" } else { "full bars" }
  match touch {
    :steady => steady_line(curves)
    :blown => blown_line(curves, bars)
    :struck => struck_line(moons_of(played), curves, bars)
  }
}

fn steady_line(curves: Curves) -> Text {
  if curves == :flat { return "The note holds still, just as the bars predict." }
  "The note changes as each body follows its curve."
}

fn blown_line(curves: Curves, bars: Str) -> Text {
  if curves == :flat {
    return "The overtones swell up to the {bars} as the note speaks."
  }

  "The note swells as it speaks, and each body follows its curve."
}

// No two of these cases overlap, so their order doesn't matter.
fn struck_line(moons: Moons, curves: Curves, bars: Str) -> Text {
  match (moons, curves) {
    (:leaned_on, :flat) => "The moons fade little or not at all, so as to keep the pitch."
    (:leaned_on, :falling_moons | :planets_or_rises) =>
      "Each body follows its curve as the note fades, but no index sinks below 1.5."
    (:mellowing, :flat | :falling_moons) =>
      "The overtones start at the {bars}, and mellow as they fade."
    (:absent, :flat | :falling_moons) => "No moon sounds, so there's nothing to mellow as it fades."
    (:mellowing | :absent, :planets_or_rises) => "Each body follows its curve as the note fades."
  }
}

fn moons_of(played: Instrument) -> Moons {
  if played.system.sounding().all(body => body.rank == :planet) { return :absent }
  if played.leans_on_moons() { :leaned_on } else { :mellowing }
}

fn curves_of(shaped: [Body]) -> Curves {
  if shaped.any(body => body.rank == :planet or body.shape.rise > 0) { return :planets_or_rises }
  if shaped.is_empty() { :flat } else { :falling_moons }
}
