// Helpers that write marks as they're typed, and read a line of them.
import ./habit { Habit }
import ./notation { Cursor }
import ./song { Pitch, Sound }

pub fn written(sounds: [Sound], gap: Str = " ") -> Text {
  sounds.map(sound => sound.written()).join(gap)
}

pub fn digit(pitch: Pitch?) -> Text { pitch.map(number => "{number}") else "" }

pub fn read_sounds(text: Str) -> List<Sound> {
  var cursor = Cursor(text, 1)
  cursor.sounds()
}

pub fn read_habit(text: Str) -> Habit? {
  var cursor = Cursor(text, 1)
  cursor.habit()
}
