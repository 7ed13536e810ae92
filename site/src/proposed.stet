// What the server proposes for a request, read in the same way for a plan and for a change.
import ../../share/plan { Plan, Vacancy }
import ../../share/requests { Request }
import ../../src/changes { ChangeProposal }
import ../../src/plans { Proposal }
import ./change_review
import ./plan_review

pub trait Proposed {
  asked_for(self) -> Request
  proposed_plan(self) -> read Plan
  free_rooms(self) -> [Vacancy]

  // How many dates differ from those of the proposal that this has replaced.
  different_count(self, stale: Self) -> Int
}

Proposal is Proposed {
  fn asked_for(self) -> Request { @request }
  fn proposed_plan(self) -> read Plan { @plan }
  fn free_rooms(self) -> [Vacancy] { @vacancies }
  fn different_count(self, stale: Proposal) -> Int { plan_review.moved_count(@plan, stale.plan) }
}

ChangeProposal is Proposed {
  fn asked_for(self) -> Request { @change.request }
  fn proposed_plan(self) -> read Plan { @review.plan }
  fn free_rooms(self) -> [Vacancy] { @vacancies }

  fn different_count(self, stale: ChangeProposal) -> Int {
    change_review.differing_dates(@review, stale.review).size
  }
}
