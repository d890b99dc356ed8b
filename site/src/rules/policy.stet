// The clerk's own settings.
import json { Json }
import ./advice { Fee }
import ./checklist { Item }
import ./dispute { Complaint }

pub data Policy {
  merchant: Text = "",
  fee: Fee = Fee {},
  edited: Map<Complaint, List<Item>> = Map(),  // Any other complaint has its standard checklist.
}

pub Policy is Json

pub fn Policy.checklist(self, complaint: Complaint) -> List<Item> {
  @edited.get(complaint) else checklist.standard(complaint)
}
