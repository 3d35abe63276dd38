// One metric's summary over a stretch of time, for one release of a service.
import json { AsText, Json }
import sql { Row }
import uuid { Uuid }
import ./names { LooseName }
import ./traffic { Mix }

pub type Kind = baseline | canary
pub Kind is Json
pub Kind is Row

// With these two limits, a window's end can always be written as a timestamp.
pub type Start = Moment
  where 0 <= it.seconds() < 221_845_392_000, "must be in the years 1970 to 8999"

pub type LengthSeconds = Int where 1 <= it <= 366 * 86_400

// The difference between two of these can't overflow.
pub type Figure = F64 where -1e100 <= it <= 1e100, "must be between -1e100 and 1e100"
pub type Figures = Map<LooseName, Figure> where 1 <= it.size <= 100, "must have 1 to 100 figures"

// It includes the moment `starts_at`, and not `ends_at`.
pub data Window is Json, Row {
  id: Uuid,
  service: Text,
  release: Text,
  metric: Text,
  kind: Kind,
  starts_at: Moment,
  ends_at: Moment,
  length_seconds: Int,
  mix: AsText<Mix>,
  figures: AsText<Figures>,
}
