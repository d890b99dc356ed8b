// The whole desk in one file.
import json { Json }
import ./case { Case }
import ./history { Event }
import ./policy { Policy }

pub data Backup { cases: List<Case>, histories: Map<Text, List<Event>>, policy: Policy }
pub Backup is Json { is_saved = true }

// It's none if the text isn't a backup, or if any of its cases breaks the rules.
pub fn read(text: Str) -> Backup? {
  backup = try json.try_decode<Backup>(text)
  references = Set.of(backup.cases.map(case => copy case.dispute.id))
  if references.size == backup.cases.size { backup } else { none }
}
