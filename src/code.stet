// The code of local manners: an article for each rule that the column has stated, with all that has
// been said about it since.
import ./archive { Archive, Reply, Rule, was_outdated, was_taken_back }
import ./clippings { number, retirement }
import ./maxims { maxim }
import ./page { hanging, heading, indented, spaced }

pub fn code_of_manners(archive: Archive) -> Text {
  var rules = List<Rule>()
  for column in archive.columns { rules.push_unique(column.rule()) }

  var blocks: List<Text> = [heading("THE TUTTLE FALLS CODE OF MANNERS")]
  for at, rule in rules { blocks.push(article(archive, at + 1, rule)) }
  if rules.is_empty() {
    blocks.push("The page is blank. People are behaving however they like.\n")
  }

  spaced(blocks)
}

fn article(archive: Archive, article_number: Int, rule: Rule) -> Text {
  standing = standing_columns(archive, rule)
  mark = if standing.is_empty() { " (repealed)" } else { "" }
  title = "Article {article_number}{mark}. Where {rule.fact.clause}, {rule.advice.words}."
  authorities = sources(archive, rule).map(at => citation(archive, at)).join(", ")

  var text = hanging("", "    ", title)
    + indented("    ", "\"{maxim(rule.fact, rule.advice)}\"\nSo told to {authorities}.")
  restored = restored_withdrawal(archive, rule)
  for at, reply in archive.replies {
    if reply.rule == rule {
      restoration = if at == restored { " Restored by {numbers(standing)}." } else { "" }
      text += hanging("    - ", "      ", note(archive, reply, standing) + restoration)
    }
  }

  text
}

// The columns that state a rule and haven't been withdrawn or outdated, oldest first.
fn standing_columns(archive: Archive, rule: Rule) -> List<Size> {
  claim every at: Size { result.has(at) == stands_for(archive, at, rule) }
  claim is_oldest_first(result)

  sources(archive, rule).filter(at => not archive.is_retired(at))
}

// If a rule has been taken back and is in force again, returns the position of the reply that last
// took it back.
fn restored_withdrawal(archive: Archive, rule: Rule) -> Int? {
  spec count = archive.columns.size
  claim (result is not none)
    == ((any at in 0..count {
      archive.columns[at].rule() == rule and was_taken_back(archive, at)
    }) and any at in 0..count { stands_for(archive, at, rule) })

  // No column is said to restore a rule unless it came after the rule was taken back.
  claim if result is some(last) {
    archive.replies.get(last) is some(reply)
      and reply.defense is :withdrawal
      and reply.rule == rule
      and every at in 0..count {
        if stands_for(archive, at, rule) { at > reply.challenged }
      }
  }

  if standing_columns(archive, rule).is_empty() { return none }
  archive.replies.find_last_where(reply => reply.rule == rule and reply.defense is :withdrawal)
}

spec fn stands_for(archive: Archive, at: Int, rule: Rule) -> Bool {
  archive.columns.get(at) is some(column)
    and column.rule() == rule
    and not was_taken_back(archive, at)
    and not was_outdated(archive, at)
}

spec fn is_oldest_first(columns: [Size]) -> Bool {
  every j in 0..columns.size {
    every i in 0..j { columns[i] < columns[j] }
  }
}

fn sources(archive: Archive, rule: Rule) -> List<Size> {
  claim every at: Size {
    result.has(at) == (archive.columns.get(at) is some(column) and column.rule() == rule)
  }

  claim is_oldest_first(result)

  var found = List<Size>()
  for at, column in archive.columns {
    if column.rule() == rule { found.push(at) }
  }

  found
}

fn numbers(columns: [Size]) -> Text { columns.map(number).join(", ") }

fn citation(archive: Archive, at: Size) -> Text {
  mark = if retirement(archive, at) is some(word) { ", {word}" } else { "" }
  "{archive.columns[at].letter.writer} ({number(at)}{mark})"
}

// `standing` has the columns that state the reply's rule and haven't been withdrawn or outdated.
fn note(archive: Archive, reply: Reply, standing: [Size]) -> Text {
  advice = archive.columns[reply.challenged].advice
  departure = "{citation(archive, reply.challenged)} was told \"{advice.words}.\""
  match reply.defense {
    :distinction(fact) => {
      contrary = standing.filter(at => archive.columns[at].letter.situation.has(fact))
      but_see = if contrary.is_empty() { "" } else { " But see {numbers(contrary)}." }
      "Except where {fact.clause}: {departure}{but_see}"
    }
    :withdrawal => "Taken back when {departure}"
    :silence => "Yet {departure} No difference from {number(reply.cited)} was shown."
    :changed_times => "Times have changed since {number(reply.cited)}."
  }
}
