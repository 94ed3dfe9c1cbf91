// What the town privately thinks is right. The player only learns it from how advice turns out.
import random
import ./archive { Advice }
import ./situation { Detail, Fact, Situation }

pub type Leaning = gentler | firmer | neither

// Which way common sense says that a fact points. Not every town cares.
pub table leaning(fact: Fact) -> Leaning {
  :first_time or :no_promise or :hard_times or :favor_owed or :private => :gentler
  :habit or :promise or :good_times or :nothing_owed or :public        => :firmer
  :borrowing or :turns or :in_laws                                     => :neither
}

// A town cares about three details, and about the chief one as much as the other two together.
pub data Town { chief: Detail, second: Detail, third: Detail }
  where chief != :trouble
    and second != :trouble
    and third != :trouble
    and chief != second
    and chief != third
    and second != third

// A bad outcome names the fact that the advice overlooked.
pub type Outcome = well | badly(Fact) | terribly(Fact)

pub fn Town.new(edit rng: random.Rng) -> Town {
  details = rng.sample(Detail.all.filter(detail => detail != :trouble), 3)
  Town { chief: details[0], second: details[1], third: details[2] }
}

// What the town thinks after it has changed its mind. `number` is the town's number.
pub fn Town.changed(self, number: u64) -> Town {
  claim result.second == @chief and result.third == @second and ignores(self, result.chief)
  claim every other: Detail {
    if ignores(self, other) and other != result.chief {
      (Int(result.chief) < Int(other)) == (number % 2 == 0)
    }
  }

  ignored = Detail.all.filter(detail => not [:trouble, @chief, @second, @third].has(detail))
  Town { chief: ignored[if number % 2 == 0 { 0 } else { 1 }], second: @chief, third: @second }
}

spec fn ignores(town: Town, detail: Detail) -> Bool {
  detail != :trouble and detail != town.chief and detail != town.second and detail != town.third
}

fn weight(situation: Situation, detail: Detail) -> Int {
  if leaning(situation.fact(detail)) == :firmer { 1 } else { 0 }
}

// Says from the fields alone what calls for firmness, so that claims needn't trust `leaning`.
spec fn calls_for_firmness(situation: Situation, detail: Detail) -> Bool {
  match detail {
    :trouble => false
    :habit => situation.is_habit
    :promise => situation.was_promised
    :hardship => not situation.has_hard_times
    :favor => not situation.is_favor_owed
    :gossip => situation.is_public
  }
}

pub fn Town.best_advice(self, situation: Situation) -> Advice {
  spec by_chief = calls_for_firmness(situation, @chief)
  spec by_second = calls_for_firmness(situation, @second)
  spec by_third = calls_for_firmness(situation, @third)
  claim (result == :foot_down) == (by_chief and (by_second or by_third))
  claim (result == :let_go) == not (by_chief or (by_second and by_third))

  match 2 * weight(situation, @chief) + weight(situation, @second) + weight(situation, @third) {
    0 | 1 => :let_go
    2 => :quiet_word
    else => :foot_down
  }
}

pub fn Town.outcome(self, situation: Situation, advice: Advice) -> Outcome {
  claim never panics
  claim (result is :well) == (advice == @best_advice(situation))
  claim (result is :terribly(_))
    == ((advice, @best_advice(situation)) is (:let_go, :foot_down) | (:foot_down, :let_go))

  // What went wrong is blamed on something that's true of the case, and that the town cares about.
  claim if result is :badly(fact) | :terribly(fact) {
    situation.has(fact) and [@chief, @second, @third].has(fact.detail)
  }

  error = Int(@best_advice(situation)) - Int(advice)
  if error == 0 { return :well }
  wanted: Leaning = if error > 0 { :firmer } else { :gentler }
  overlooked = if leaning(situation.fact(@chief)) == wanted {
    situation.fact(@chief)
  } else if leaning(situation.fact(@second)) == wanted {
    situation.fact(@second)
  } else {
    situation.fact(@third)
  }

  if error.abs() == 1 { :badly(overlooked) } else { :terribly(overlooked) }
}

// A bad outcome is an honest clue: the fact that it blames points toward the better advice.
pub proof fn blame_points_the_way(town: Town, situation: Situation, advice: Advice) {
  claim if town.outcome(situation, advice) is :badly(fact) | :terribly(fact) {
    leaning(fact) == if Int(advice) < Int(town.best_advice(situation)) { :firmer } else { :gentler }
  }
}
