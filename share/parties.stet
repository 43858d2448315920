// Who would propose a motion that's opened now, and who would vote on it.

pub data Voter { key lab_id: Text, lab: Text, is_retired: Bool }

// The names that a motion's writer saw. If they change, the motion is sent back. A retirement
// changes no seat, so these leave out which labs are retired.
pub data Parties { proposer: Text, seated: List<Text> }

pub fn Parties.new(proposer: Str, voters: [Voter]) -> Parties {
  Parties { proposer, seated: voters.map(voter => voter.lab) }
}
