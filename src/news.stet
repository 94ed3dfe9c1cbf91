// What can happen in a season, and how many subscribers each thing wins or loses.
import ./archive { Reply }
import ./letter { Letter }
import ./situation { Detail }
import ./town { Outcome }

// The editor stands in as the writer when he hears a plea that nobody has asked for.
pub data Complaint { writer: Text, cited: Size }

// How it went for someone who followed the column at `followed`.
pub data Report { letter: Letter, did_ask: Bool, followed: Size, outcome: Outcome }

pub type Event =
  | printed(Size)
  | replied(Complaint, Reply)
  | rejected(Complaint, Detail)
  | rebuffed(Complaint)  // A plea that times have changed was refused.
  | reported(Report)
  | mind_changed

// How many subscribers an event wins or loses.
pub fn Event.gain(self) -> Int {
  claim result == worth(self)

  match self {
    :printed(_) | :mind_changed => 0
    :replied(_, reply) => match reply.defense {
      :distinction(_) => 0
      :withdrawal => -5
      :silence => -10
      :changed_times => 5
    }
    :rejected(_, _) => -5
    :rebuffed(_) => -10
    :reported(report) => match report.outcome {
      :well => 10
      :badly(_) => -5
      :terribly(_) => -15
    }
  }
}

// The costs as NOTES.md gives them. The claims hold `gain` to these, so keep the two apart.
pub spec fn worth(event: Event) -> Int {
  match event {
    :reported(Report { outcome: :well, .. }) => 10
    :replied(_, Reply { defense: :changed_times, .. }) => 5
    :printed(_) | :mind_changed | :replied(_, Reply { defense: :distinction(_), .. }) => 0
    :reported(Report { outcome: :badly(_), .. }) => -5
    :rejected(_, _) | :replied(_, Reply { defense: :withdrawal, .. }) => -5
    :rebuffed(_) | :replied(_, Reply { defense: :silence, .. }) => -10
    :reported(Report { outcome: :terribly(_), .. }) => -15
  }
}
