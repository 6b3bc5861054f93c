// A request for help, as it's saved.
import json { Json }
import ../share/clues { SavedClue }
import ../share/road { Direction, Name }

pub type Phone = Text
  where 3 <= it.bytes.count(byte => byte.is_digit()) and it.char_count() <= 30,
    "Enter a number that the patrol can call."

pub type Plate = Text where it.char_count() <= 15, "Enter a plate of up to 15 characters."

// These are saved apart from the request, since not everyone who sees that may see them.
pub data Caller { name: Name, phone: Phone, plate: Plate = "" }

pub Caller is Json

pub type Trouble = wont_start | flat_tire | overheating | out_of_fuel | collision | other
pub data Breakdown { vehicle: Name, trouble: Trouble, is_urgent: Bool = false }

pub data Request {
  opened_at: Moment,
  breakdown: Breakdown,
  highway_id: Text,
  direction: Direction,
  clues: List<SavedClue> = [],
  unsure_ids: List<Text> = [],  // The landmarks that the caller couldn't answer for.
}

// The landmarks that its clues name.
pub fn Request.landmark_ids(self) -> List<Text> {
  @clues.filter_map(clue => if clue is :landmark(id, _, _) { some(copy id) } else { none })
}

// A line of a request's log. Its text follows the author's name, as in "opened the request".
pub data LogEntry { at: Moment, author_id: Text, text: Text }
