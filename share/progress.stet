import ./note { Note }

// How far one side has got. An acceptance is always of the latest terms, since it has `lapsed` if
// others have been proposed since.
pub type Progress = weighing | submitted | accepted | declined(reason: Note) | lapsed
