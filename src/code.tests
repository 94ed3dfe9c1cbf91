import ./samples { abbott, archive_of, challenged, column, hard_up, promised, unwrapped }
import ./situation { Situation }

const hard_up_over_turns = Situation { ..hard_up, trouble: :turns }

fn flat_code(archive: Archive) -> Text { unwrapped(code_of_manners(archive)) }

test "the code begins blank" {
  expect flat_code(Archive.new()).contains("The page is blank.")
}

test "a distinction becomes an exception" {
  var archive = challenged(hard_up_over_turns)
  expect archive.distinguish(0, :trouble)
  expect code_of_manners(archive) == """
    == THE TUTTLE FALLS CODE OF MANNERS ==========================================

    Article 1. Where a promise was made, put your foot down.
        "A promise is not a weather forecast."
        So told to Mrs. Abbott (No. 1).
        - Except where it is a matter of taking turns: Mr. Fenn (No. 2) was told
          "let it go."

    Article 2. Where they are having a hard time, let it go.
        "Do not present a bill at a shipwreck."
        So told to Mr. Fenn (No. 2).

    """
}

test "a column that restates a rule joins its article, and is noted if it defies an exception" {
  var archive = challenged(hard_up_over_turns)
  expect archive.distinguish(0, :hardship)
  archive.publish(column(hard_up_over_turns, :foot_down, :promise))
  code = flat_code(archive)
  expect code.contains("So told to Mrs. Abbott (No. 1), Mrs. Abbott (No. 3).")
  expect code.contains("\"let it go.\" But see No. 3.") and not code.contains("Article 3")
}

test "a withdrawn rule stays in the code, repealed until it's stated again" {
  var archive = challenged(hard_up_over_turns)
  archive.withdraw(0)
  expect flat_code(archive).contains("Article 1 (repealed). Where a promise was made")
  expect flat_code(archive).contains("(No. 1, withdrawn). - Taken back when Mr. Fenn (No. 2)")
  archive.publish(abbott())
  expect not flat_code(archive).contains("repealed")
}

test "silence is recorded too" {
  var archive = challenged(hard_up_over_turns)
  archive.keep_silent(0)
  expect flat_code(archive).contains("\"let it go.\" No difference from No. 1 was shown.")
}

test "a departure that was explained to one accuser isn't called unexplained" {
  also_hard_up = column(Situation { ..hard_up_over_turns, is_habit: true }, :foot_down, :promise)
  var archive = archive_of([abbott(), also_hard_up])
  archive.publish(column(hard_up_over_turns, :let_go, :hardship))
  expect archive.distinguish(0, :hardship)
  archive.keep_silent(1)
  expect flat_code(archive).contains(
    "- Except where they are having a hard time: Mrs. Abbott (No. 3) was told \"let it go.\" "
      + "But see No. 2. - Yet Mrs. Abbott (No. 3) was told \"let it go.\" "
      + "No difference from No. 2 was shown."
  )
}

test "an outdated column is marked wherever it's cited, and repeals an article that has no other" {
  var archive = challenged(hard_up_over_turns)
  archive.keep_silent(0)
  archive.outdate(1)
  code = flat_code(archive)
  expect code.contains("Article 1. Where") and code.contains("- Yet Mr. Fenn (No. 2, outdated) was")
  expect code.contains("Article 2 (repealed). Where")
  expect code.ends_with("So told to Mr. Fenn (No. 2, outdated). - Times have changed since No. 2.")
}

test "an outdated column no longer defies an exception" {
  var archive = challenged(hard_up_over_turns)
  expect archive.distinguish(0, :hardship)
  archive.publish(column(hard_up_over_turns, :foot_down, :promise))
  archive.outdate(2)
  expect not flat_code(archive).contains("But see")
}

test "an outdated column whose rule is taken back is marked withdrawn, and keeps its note" {
  var archive = archive_of([abbott(), abbott(), column(hard_up_over_turns, :let_go, :hardship)])
  archive.outdate(0)
  expect not flat_code(archive).contains("repealed")
  archive.withdraw(1)
  expect flat_code(archive).contains(
    "So told to Mrs. Abbott (No. 1, withdrawn), Mrs. Abbott (No. 2, withdrawn). "
      + "- Times have changed since No. 1. - Taken back when Mrs. Abbott (No. 3)"
  )
}

// What can happen to the rule that a promise calls for a foot down. A departure from it is answered
// if anybody complains.
type Step = state | depart(Answer) | outdate_oldest | outdate_newest
type Answer = withdraw | keep_silent | distinguish
type Steps = List<Step> where it.size <= 20

test "an article is restored by just the columns that stand, if it was ever taken back" (
  steps: Steps,
) {
  var archive = archive_of([abbott()]), standing: List<Size> = [0], was_taken_back = false
  for step in steps {
    match step {
      :state => {
        standing.push(archive.columns.size)
        archive.publish(abbott())
      }
      :depart(answer) => {
        // The exception that one departure makes doesn't cover the others.
        case = if answer == :distinguish {
          hard_up_over_turns
        } else {
          Situation { ..promised, is_habit: true }
        }

        archive.publish(column(case, :let_go, :gossip))
        cited = archive.complaint() else continue
        match answer {
          :withdraw => {
            archive.withdraw(cited)
            standing.clear()
            was_taken_back = true
          }
          :keep_silent => archive.keep_silent(cited)
          :distinguish => expect archive.distinguish(cited, :hardship)
        }
      }
      :outdate_oldest => if not standing.is_empty() { archive.outdate(standing.remove(0)) }
      :outdate_newest => if standing.pop() is some(at) { archive.outdate(at) }
    }

    code = flat_code(archive)
    is_restored = was_taken_back and not standing.is_empty()
    expect code.count("Restored by") == if is_restored { 1 } else { 0 }
    if is_restored {
      notes = code.cut_text(" Article 2").0.split_text(" - ").list()
      last = notes.last_where(it => it.starts_with("Taken back")) else panic("no withdrawal")
      expect last.ends_with(".\" Restored by {standing.map(at => "No. {at + 1}").join(", ")}.")
    }
  }
}
