// A small office for scenes to start from.
import server/scenarios { TestClient }
import ../share/requests { Request, tuesdays }
import ./helpers/bookings { book, half_past_ten }
import ./rooms { furnish }
import ./search { hire }

// Ann and Bo are employees, and Mia is an office manager. The only series is Ann's "Design sync",
// whose id is `sync`. It has Cedar on the Tuesdays in March at 10:30.
pub data Team { ann: TestClient, bo: TestClient, mia: TestClient, bo_id: Text, sync: Text }

pub fn team() -> Team {
  _ = furnish()
  (ann, _) = hire("ann", "Ann Lee", :member)
  (bo, bo_id) = hire("bo", "Bo Chan", :member)
  (mia, _) = hire("mia", "Mia Park", :staff)
  sync = book(ann, "Design sync", Request { ..tuesdays(), slot: half_past_ten })
  Team { ann, bo, mia, bo_id, sync }
}
