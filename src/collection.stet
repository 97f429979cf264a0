// A collection is a piece of work, such as a donor's disks. These are its saved types.
import ./advice { FeatureIds }
import ./state { PlanTitle }

pub data Collection { title: PlanTitle, created_at: Moment }

pub type FileCount = Int where 1 <= it <= 1_000_000, "Enter a number from 1 to 1,000,000."

pub type Targets = List<Text>
  where 1 <= it.size <= 5 and Set.of(it).size == it.size, "Choose one to five different targets."

// Some files of one kind. The targets are in her order of preference.
pub data Part { from_id: Text, files: FileCount, target_ids: Targets, must_keep: FeatureIds }

// The page sends a whole Part, so anything that it mustn't set goes here.
pub data SavedPart { part: Part }

// A part, with the names of its terms.
pub data NamedPart { part: Part, from: Text, targets: List<Text>, must_keep: List<Text> }
