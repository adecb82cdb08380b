// The shortcuts that one of admission's searches leaves for the next.
part of state

pub fn State.leads_of(self, id: RecordId) -> List<RecordId> {
  claim if has_true_leads(self) {
    every lead in result { guarantees.needs(self, id, lead) }
  }

  @leads.get(id) else @record(id).references
}

pub fn State.set_leads(edit self, id: RecordId, take leads: List<RecordId>) {
  claim guarantees.only_changes_leads(old self, self)
  claim if has_true_leads(old self)
      and every lead in leads { guarantees.needs(old self, id, lead) } {
    has_true_leads(self)
  }

  if leads != @leads_of(id) { @leads.put(id, leads) }
}

// Only undecided records' leads are of use, so all are dropped once most are for others. Dropping
// just some could cut the way to a member of a circle.
pub fn State.drop_leads_if_stale(edit self) {
  claim guarantees.only_changes_leads(old self, self)
  claim if has_true_leads(old self) { has_true_leads(self) }

  if @leads.size() > 2 * @held_count() { @leads.clear() }
}
