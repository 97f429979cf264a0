// A collection is a piece of work, such as a donor's disks. These are its saved types.
import ./state { PlanTitle }

pub data Collection { title: PlanTitle, created_at: Moment }
