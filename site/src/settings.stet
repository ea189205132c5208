// The player's choices, which are kept in the browser.
import json { Json }
import storage

pub table Pace | label: Str   | slowdown: F64 {
  gentle       | "10× slower" | 10.0
  usual        | "6× slower"  | 6.0
  brisk        | "3× slower"  | 3.0
}

pub Pace is Json

data Choices { pace: Pace = :usual, wants_rings: Bool = true, wants_sound: Bool = true }
Choices is Json

live saved = storage.slot("two-second-stop.choices", Choices {})

pub live pace = @saved.value.pace
pub live wants_rings = @saved.value.wants_rings
pub live wants_sound = @saved.value.wants_sound

pub fn set_pace(chosen: Pace) { @saved.change(it => it.pace = chosen) }
pub fn set_rings(is_on: Bool) { @saved.change(it => it.wants_rings = is_on) }
pub fn set_sound(is_on: Bool) { @saved.change(it => it.wants_sound = is_on) }
