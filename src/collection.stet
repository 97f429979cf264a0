// A collection is a piece of work, such as a donor's disks. These are its saved types.
import server/private_rows { Private }
import ./advice { FeatureIds }
import ./entry { Conversion }
import ./report { Step, Trail }
import ./required_text { Title }

pub data Collection { title: Title, created_at: Moment }

pub type FileCount = Int where 1 <= it <= 1_000_000, "Enter a number from 1 to 1,000,000."

pub type Targets = List<Text>
  where 1 <= it.size <= 5 and Set.of(it).size == it.size, "Choose one to five different targets."

// Some files of one kind. The targets are in her order of preference.
pub data Part { from_id: Text, files: FileCount, target_ids: Targets, must_keep: FeatureIds }

// The page sends a whole Part, so anything that it mustn't set goes here.
pub data SavedPart { part: Part }

// A part, with the names of its terms.
pub data NamedPart { part: Part, from: Text, targets: List<Text>, must_keep: List<Text> }

// A step as the finder described it. The ids are for comparing it with its entry later, and for
// showing people under today's names.
pub data RecordedStep {
  step: Step,
  conversion: Conversion,
  author_ids: List<Text>,
  confirmer_id: Text,
}

// All that was known when a run started.
pub data Record {
  started_at: Moment,
  named: NamedPart,
  steps: List<RecordedStep>,
  trails: List<Trail>,
}

// When a run was finished or abandoned, with her note or her reason.
pub data Ending { at: Moment, words: Text }

// Each piece is private by itself, so that `State.rules` can see which has changed without being
// able to read any.
pub data Run {
  part_id: Text,
  record: Private<Record>,
  finished: Private<Ending>? = none,
  abandoned: Private<Ending>? = none,
}

pub fn Run.is_owned_by(self, user_id: Str) -> Bool {
  @record.owner == user_id
    and (@finished is none or @finished?.owner == user_id)
    and (@abandoned is none or @abandoned?.owner == user_id)
}
