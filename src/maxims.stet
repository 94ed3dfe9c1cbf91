// A columnist can justify anything.
import ./archive { Advice }
import ./situation { Fact }

pub table maxim(fact: Fact, advice: Advice) -> Str {
  :borrowing    | :let_go     => "A loan is a gift that has not been told yet."
  :borrowing    | :quiet_word => "Things find their way home when they are called."
  :borrowing    | :foot_down  => "What is lent is not left in a will."
  :turns        | :let_go     => "It all comes out even, though not in our lifetime."
  :turns        | :quiet_word => "Some people cannot count to two without help."
  :turns        | :foot_down  => "A turn is called a turn because it comes around."
  :in_laws      | :let_go     => "You married the whole set."
  :in_laws      | :quiet_word => "Family is best handled in the pantry."
  :in_laws      | :foot_down  => "The vows were made to one person only."
  :first_time   | :let_go     => "Everybody gets one."
  :first_time   | :quiet_word => "A stitch in time need not be a harpoon."
  :first_time   | :foot_down  => "The first time is the cheapest time to stop."
  :habit        | :let_go     => "One does not argue with the weather."
  :habit        | :quiet_word => "A habit may simply never have been introduced to its owner."
  :habit        | :foot_down  => "Once is an accident, but twice is a policy."
  :no_promise   | :let_go     => "Nobody can break what was never made."
  :no_promise   | :quiet_word => "People cannot read minds, even short ones."
  :no_promise   | :foot_down  => "Decency should not need a contract."
  :promise      | :let_go     => "They meant it at the time, which is something."
  :promise      | :quiet_word => "A promise, like a stove, wants an occasional poke."
  :promise      | :foot_down  => "A promise is not a weather forecast."
  :hard_times   | :let_go     => "Do not present a bill at a shipwreck."
  :hard_times   | :quiet_word => "Bring it up gently, and bring a pie."
  :hard_times   | :foot_down  => "Misfortune is not a license."
  :good_times   | :let_go     => "It is a sin to spoil a happy person."
  :good_times   | :quiet_word => "The comfortable can bear a hint."
  :good_times   | :foot_down  => "Those who can afford manners should have some."
  :favor_owed   | :let_go     => "Call it interest."
  :favor_owed   | :quiet_word => "Even a creditor may be coughed at."
  :favor_owed   | :foot_down  => "Gratitude is not a life sentence."
  :nothing_owed | :let_go     => "It is pleasant to be the one who is owed."
  :nothing_owed | :quiet_word => "Clean books make for easy talk."
  :nothing_owed | :foot_down  => "Who owes nothing need swallow nothing."
  :private      | :let_go     => "What nobody knows has hardly happened."
  :private      | :quiet_word => "What began in a whisper can end in one."
  :private      | :foot_down  => "Strike while there are no witnesses."
  :public       | :let_go     => "Nothing annoys an audience like forgiveness."
  :public       | :quiet_word => "When the town is shouting, murmur."
  :public       | :foot_down  => "A doormat in public is a doormat for life."
}
