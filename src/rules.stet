// How saved data may change. Each method says whether a change kept one rule, and `State.rules`
// runs them all. The mutations still refuse a call themselves, in words that suit whoever made it.
import ./roles { Role }
import ./state { State }

pub data Change { before: read State, after: read State, user_id: Str, role: Int }

pub fn Change.names_are_own(self) -> Bool {
  @role >= Role.lead.rank() or @after.names.all_changes(@before.names, (id, _, _) => id == @user_id)
}

// ## Disputes

pub fn Change.is_by_lead(self) -> Bool {
  @after.disputes.all_changes(@before.disputes, (_, _, dispute) => {
    dispute?.lead_id == @user_id and @role >= Role.lead.rank()
  })
}

pub fn Change.stages_are_in_order(self) -> Bool {
  @after.disputes.all_changes(@before.disputes, (_, earlier, later) => {
    dispute = later else return false
    previous = earlier else return dispute.stage is :choosing
    dispute.stage == previous.stage or previous.stage.leads_to(dispute.stage)
  })
}

pub fn Change.options_hold_still(self) -> Bool {
  @after.disputes.all_changes(@before.disputes, (id, earlier, later) => {
    earlier is none or later?.proposal == earlier?.proposal or @before.stances.count_under(id) == 0
  })
}

// ## Sides

pub fn Change.sides_are_own(self) -> Bool {
  @after.stances.all_changes(@before.stances, (seat, _, _) => seat.1 == @user_id)
}

pub fn Change.lead_has_no_side(self) -> Bool {
  @after.stances.all_changes(@before.stances, (seat, _, stance) => {
    stance is none or (@after.disputes.get(seat.0) is some(dispute) and dispute.lead_id != seat.1)
  })
}

pub fn Change.sides_stay_locked(self) -> Bool {
  @after.stances.all_changes(@before.stances, (seat, _, _) => @before.stage(seat.0) == :choosing)
}

// ## Summaries

pub fn Change.words_are_own(self) -> Bool {
  @after.summaries.all_changes(@before.summaries, (seat, earlier, later) => {
    seat.1 == @user_id or later?.current.text == earlier?.current.text
  })
}
