// Where a freight route goes, and how long it takes. A form shows the message after each `where`.
import fields

pub type Place = Text
  where not it.is_blank() and it.char_count() <= 40, "Enter a place, in up to 40 characters."

pub type Mode = air | sea | rail | road
pub type TransitDays = Int where 1 <= it <= 120, "Enter from 1 to 120 days."

// Where a route goes, and how.
pub data Lane { origin: Place, destination: Place, mode: Mode }

pub Lane is fields.Fields
