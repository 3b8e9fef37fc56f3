// How far a showing has got, which only its periods and the date decide.
import json { Json }
import time { Date }
import ./light { Period }

pub type Stage = upcoming | on_show | over | cancelled
pub Stage is Json

pub fn Stage.of(periods: [Period], today: Date) -> Stage {
  if periods.is_empty() { return :cancelled }
  if periods.all(period => period.starts_on > today) { return :upcoming }
  if periods.all(period => period.ends_on < today) { :over } else { :on_show }
}
