// What a trouble comes down to, once the names and the grievances are taken out of it.

// The questions that every letter answers.
pub type Detail = trouble | habit | promise | hardship | favor | gossip

pub type Trouble = borrowing | turns | in_laws

// An answer to one of those questions. `clause` reads well after "because" or "where".
pub table Fact | detail: Detail | tag: Str       | clause: Str {
  borrowing    | :trouble       | "borrowing"    | "it is a matter of borrowing"
  turns        | :trouble       | "taking turns" | "it is a matter of taking turns"
  in_laws      | :trouble       | "in-laws"      | "it is a matter of in-laws"
  first_time   | :habit         | "first time"   | "it is the first time"
  habit        | :habit         | "a habit"      | "it has happened before"
  no_promise   | :promise       | "no promise"   | "nothing was promised"
  promise      | :promise       | "a promise"    | "a promise was made"
  hard_times   | :hardship      | "hard times"   | "they are having a hard time"
  good_times   | :hardship      | "good times"   | "they are doing nicely"
  favor_owed   | :favor         | "favor owed"   | "you owe them a favor"
  nothing_owed | :favor         | "nothing owed" | "you owe them nothing"
  private      | :gossip        | "private"      | "nobody else knows"
  public       | :gossip        | "town talk"    | "the whole town knows"
}

pub data Situation {
  trouble: Trouble,
  is_habit: Bool = false,
  was_promised: Bool = false,
  has_hard_times: Bool = false,
  is_favor_owed: Bool = false,
  is_public: Bool = false,
}

pub fn Situation.fact(self, detail: Detail) -> Fact {
  claim result.detail == detail

  match detail {
    :trouble => match @trouble {
      :borrowing => :borrowing
      :turns => :turns
      :in_laws => :in_laws
    }
    :habit => if @is_habit { :habit } else { :first_time }
    :promise => if @was_promised { :promise } else { :no_promise }
    :hardship => if @has_hard_times { :hard_times } else { :good_times }
    :favor => if @is_favor_owed { :favor_owed } else { :nothing_owed }
    :gossip => if @is_public { :public } else { :private }
  }
}

pub fn Situation.has(self, fact: Fact) -> Bool { @fact(fact.detail) == fact }

pub fn Situation.facts(self) -> List<Fact> { Detail.all.map(detail => @fact(detail)) }

// Counts the details on which two situations agree.
pub fn Situation.likeness(self, other: Situation) -> Int {
  claim result == shared_details(self, other)
  claim 0 <= result <= 6
  claim (result == 6) == (self == other)

  Detail.all.count(detail => @fact(detail) == other.fact(detail))
}

// Says from the fields alone whether two situations differ, so that claims needn't trust `fact`.
pub spec fn differ(a: Situation, b: Situation, detail: Detail) -> Bool {
  claim result == (a.fact(detail) != b.fact(detail))

  match detail {
    :trouble => a.trouble != b.trouble
    :habit => a.is_habit != b.is_habit
    :promise => a.was_promised != b.was_promised
    :hardship => a.has_hard_times != b.has_hard_times
    :favor => a.is_favor_owed != b.is_favor_owed
    :gossip => a.is_public != b.is_public
  }
}

pub spec fn shared_details(a: Situation, b: Situation) -> Int {
  Detail.all.count(detail => not differ(a, b, detail))
}

pub fn all_situations() -> List<Situation> {
  claim every situation: Situation { result.has(situation) }

  var situations = List<Situation>()
  for trouble in Trouble.all {
    for bits in 0..32 {
      situations.push(Situation {
        trouble,
        is_habit: (bits & 1) != 0,
        was_promised: (bits & 2) != 0,
        has_hard_times: (bits & 4) != 0,
        is_favor_owed: (bits & 8) != 0,
        is_public: (bits & 16) != 0,
      })
    }
  }

  situations
}
