// The people who use the service, and their jobs.
import json { Json }
import ./names { District, Language }

pub type PersonName = Text where 1 <= it.char_count() <= 100

pub data Territory { districts: List<District> }
  where 1 <= districts.size <= 1_000, "must have 1 to 1,000 districts"

pub fn Territory.covers(self, district: Str) -> Bool { @districts.any(each => each == district) }

// Where an agent sells, and in what language.
pub data Posting { district: District, language: Language }

pub type Job = manager(Territory) | supervisor(Territory) | agent(Posting)
pub Job is Json { tag = :member("role") }

pub fn Job.sells_in(self) -> District? {
  if self is :agent(posting) { posting.district } else { none }
}

pub data Person {
  name: PersonName,
  job: Job,
  token_hash: Text,
  assigned_at: Moment,
  moved_at: Moment? = none,  // when `job.sells_in()` last changed
}

// A person whose job is to sell. `assigned_at` is when they got this posting.
pub data Agent { posting: Posting, assigned_at: Moment }
