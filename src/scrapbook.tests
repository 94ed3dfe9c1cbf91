// A reader's scrapbook, which checks the rules against nothing but the printed text, for the audit
// in transcript.tests. This shares no logic with the game, so keep it that way.
import ./cuttings {
  Cutting, Request, between, kind_of, position_in, read_cutting, read_request, tags_in,
}
import ./phrasebook {
  advice_words, clause_of, detail_meant, detail_tags, facts_told, story_told, subject_told,
}

// An accepted reply to a complaint that quoted `ruling`, from the cutting at `quoted`, against the
// one at `week`. A plea is noted here too, with or without a complaint.
pub data Reply { ruling: Text, quoted: Int, week: Int, said: Said }
pub type Said = exception(tag: Text) | withdrawal | silence | changed_times

// A plea that was heard. It can only be checked once the town's secrets are out.
pub data Plea { about: Int, was_accepted: Bool, at_complaint: Bool }

// A letter with a result. `steps_off` is 0 if it went well, 1 if badly and 2 for a disaster.
pub data Result {
  tags: List<Text>,
  advice: Text,
  steps_off: Int,
  blamed: Text?,
  is_after_change: Bool,
}

// What Mrs. Abbott says that the town cares about, as positions among a case's tags.
data Secret { chief: Int, second: Int, third: Int }

// The season so far, as it was printed.
pub data Scrapbook {
  town: u64,
  change_week: Int,
  has_changed: Bool = false,
  subscribers: Int = 300,
  requests: List<Request> = [],
  cuttings: List<Cutting> = [],
  replies: List<Reply> = [],
  pleas: List<Plea> = [],
  results: List<Result> = [],
  topics: List<(Text, Text)> = [],  // Who has written about what, whether or not they asked.
  quoted: Int? = none,              // The cutting in the open complaint.
  accusation: Text = "",            // The latest one.
  for_all: Text? = none,            // What came after `all`, if that was taken this week.
}

// What follows from the season so far

fn Scrapbook.asked(self) -> Request { @requests[@requests.size - 1] }

pub fn Scrapbook.latest(self) -> Cutting { @cuttings[@cuttings.size - 1] }

fn Scrapbook.is_good_for(self, cutting: Cutting, tags: [Text]) -> Bool {
  cutting.mark is none and not @replies.any(reply => {
    reply.ruling == cutting.ruling
      and reply.said is :exception(tag)
      and tags.has(tag)
      and not cutting.tags.has(tag)
  })
}

fn Scrapbook.was_ignored_this_week(self, cutting: Cutting) -> Bool {
  @replies.any(reply => {
    reply.ruling == cutting.ruling and reply.said == :silence and reply.week == @cuttings.size - 1
  })
}

fn Scrapbook.is_contradicted(self, cutting: Cutting) -> Bool {
  latest = @latest()
  cutting.advice != latest.advice
    and latest.tags.has(cutting.reason)
    and @is_good_for(cutting, latest.tags)
    and not @was_ignored_this_week(cutting)
}

fn Scrapbook.score(self, cutting: Cutting, tags: [Text]) -> Int {
  if not @is_good_for(cutting, tags) { return 0 }
  tags.filter(tag => cutting.tags.has(tag)).sum(tag => if tag == cutting.reason { 4 } else { 1 })
}

// The cutting that a reader with these tags should follow.
fn Scrapbook.closest(self, tags: [Text]) -> Int? {
  scores = @cuttings.map(cutting => @score(cutting, tags))
  scores.find_last_where(score => score >= 4 and score == scores.max())
}

fn Scrapbook.can_plead(self, at: Int) -> Bool {
  @has_changed
    and 1 <= at + 1 < @change_week
    and @cuttings[at].mark is none
    and (@quoted is none or @quoted == at)
}

// The open complaint's speech. If a difference for all is in force, the player is first told why it
// wasn't given, and that it isn't over.
pub fn Scrapbook.speech(self) -> List<Text> {
  reply = @for_all else return [@accusation]
  quoted = @quoted else panic("nobody complained")
  tag = @cuttings[quoted].tags[(reply.to_int() else panic("{reply} fits everyone")) - 1]
  name = @accusation.words().list()[..2].join(" ")
  preface = "No. {quoted + 1} says \"{tag}\" too, so difference {reply} won't do for {name}. "
    + "It still goes for anyone behind."
  [preface, @accusation]
}

// What was typed

// Works out what a typed plea or reply should do, and checks that the page begins with that.
pub fn Scrapbook.note_typed(edit self, typed: Str, page: [Text]) {
  if typed.starts_with("t") {
    @note_plea(typed, page)
  } else if @quoted is some(at) {
    @note_reply(at, typed.trim_prefix("all "), page[0])
    if @quoted is none and typed.strip_prefix("all ") is some(reply) { @for_all = reply }
  }
}

// Counts the subscribers that an item should win or lose, and checks that it says so.
fn Scrapbook.tally(edit self, block: Str, gain: Int) {
  @subscribers += gain
  if gain == 0 {
    expect not block.contains("subscribers)")
  } else {
    expect block.ends_with("({if gain > 0 { "+" } else { "" }}{gain} subscribers)")
  }
}

// Works out what a typed reply should do, and checks that the town agrees.
fn Scrapbook.note_reply(edit self, quoted: Int, typed: Str, reception: Str) {
  earlier = copy @cuttings[quoted]
  said: Said = if typed == "w" {
    for edit cutting in @cuttings {
      if cutting.ruling == earlier.ruling { cutting.mark = :withdrawn }
    }

    expect reception.starts_with(
      "You withdraw No. {quoted + 1}, and any other column that said \"{earlier.ruling}.\""
    )
    @tally(reception, -5)
    :withdrawal
  } else if typed == "s" {
    expect reception.starts_with("You say nothing.")
    @tally(reception, -10)
    :silence
  } else {
    detail = (typed.to_int() else panic("not a detail")) - 1
    tag = @latest().tags[detail]
    differs = not earlier.tags.has(tag)
    expect reception.contains("that is a difference") == differs
    expect reception.contains("no difference at all") == not differs
    @tally(reception, if differs { 0 } else { -5 })
    if not differs {
      expect reception.contains("'{tag}' for {earlier.writer} too")
      return
    }

    expect reception.contains("\"{earlier.tags[detail]}\" then, \"{tag}\" now.")
    expect reception.contains(
      "where {clause_of(earlier.reason)}, {earlier.advice}, except where {clause_of(tag)}."
    )
    :exception(tag)
  }

  @replies.push(Reply { ruling: earlier.ruling, quoted, week: @cuttings.size - 1, said })
  @quoted = none
}

// Works out whether a typed plea should be heard, and by whom, and notes what was made of it.
fn Scrapbook.note_plea(edit self, typed: Str, blocks: [Text]) {
  named = if typed == "t" {
    @quoted
  } else {
    typed.trim_prefix("times ").to_int().map(it => it - 1)
  }

  is_heard = named is some(it) and @can_plead(it)
  expect blocks[0].starts_with("The typesetter can't use that here.") == not is_heard
  if not is_heard {
    @tally(blocks[0], 0)
    expect blocks.size == 2
    return
  }

  at = named else panic("no column was named")
  was_accepted = blocks[0].contains(" sighs. ")
  words = if was_accepted {
    " sighs. \"Well, times have changed.\" No. {at + 1} is marked outdated."
  } else {
    " is not having it. \"Times have nothing to do with No. {at + 1}.\""
  }

  (hearer, some(_)) = blocks[0].cut_text(words) else panic("what is {blocks[0]}?")
  at_complaint = @quoted is not none
  expect if at_complaint { @accusation.starts_with("{hearer} ") } else { hearer == "Mr. Grimsby" }
  @tally(blocks[0], if was_accepted { 5 } else { -10 })
  @pleas.push(Plea { about: at, was_accepted, at_complaint })

  // Unless a complaint was settled or the season ended, nothing follows but the same question.
  expect (blocks.size == 2) == (@subscribers >= 200 and not (was_accepted and at_complaint))
  if was_accepted {
    @cuttings[at].mark = :outdated
    @replies.push(Reply {
      ruling: @cuttings[at].ruling,
      quoted: at,
      week: @cuttings.size - 1,
      said: :changed_times,
    })

    @quoted = none
  }
}

// What was printed

// Checks each block of a page in turn, and notes what it adds to the season.
pub fn Scrapbook.read(edit self, page: [Text]) {
  for at, block in page {
    match kind_of(block) else continue {
      :week => @check_week(block)
      :stop_press => @note_change(page[at + 1])
      :request => @note_request(block)
      :advice_menu => @check_advice_menu(block)
      :reason_menu => expect block.ends_with("...\" {menu(@asked().tags)}")
      :reply_menu => @check_reply_menu(block)
      :column => @note_column(block)
      :misfit => expect @for_all is not none and kind_of(page[at + 1]) == :accusation
      :accusation => @note_accusation(block, page[..at])
      :same_question => @note_repeat(block, page[at + 1])
      :clipping => expect read_cutting(block) == @cuttings[@quoted else panic("nobody complained")]
      :mail => @note_mail(page)
      :writers_result => @note_writers_result(block)
      :readers_result => @note_readers_result(block)
    }
  }
}

fn Scrapbook.check_week(self, heading: Str) {
  expect heading.starts_with("== WEEK {@cuttings.size + 1} OF 12: {@subscribers} SUBSCRIBERS =")
  expect @has_changed == (0 < @change_week <= @cuttings.size + 1)
}

// The change comes on time, and the notice suggests the oldest column that isn't withdrawn.
fn Scrapbook.note_change(edit self, notice: Str) {
  expect not @has_changed and @cuttings.size + 1 == @change_week and @subscribers >= 200
  oldest = @cuttings.find_where(it => it.mark != :withdrawn) else panic("all are withdrawn")
  expect notice.ends_with("(To say so of No. {oldest + 1}, type times {oldest + 1}.)")
  @has_changed = true
}

fn Scrapbook.note_request(edit self, block: Str) {
  expect @requests.size == @cuttings.size
  @requests.push(read_request(block))
  @note_story(@asked().writer, block)
}

fn Scrapbook.check_advice_menu(self, block: Str) {
  choices = "a Let it go b Have a quiet word c Put your foot down"
  expect block == "What do you advise {@asked().writer}? {choices}"
}

fn Scrapbook.check_reply_menu(self, block: Str) {
  quoted = @quoted else panic("nobody complained")
  expect block.contains(
    "\"In {@asked().writer}'s case...\" {menu(@asked().tags)} w (withdraw No. {quoted + 1}) s"
  )

  plea = if @can_plead(quoted) {
    " t (say that times have changed since No. {quoted + 1})"
  } else {
    ""
  }

  expect block.ends_with("silence){plea}")
}

// The numbered list of a case's details.
fn menu(tags: [Text]) -> Text {
  List.filled_by(tags.size, at => "{at + 1} {clause_of(tags[at])}").join(" ")
}

fn Scrapbook.note_column(edit self, block: Str) {
  expect position_in(block, ". To") == @cuttings.size
  @cuttings.push(read_cutting(block))
  @tally(block, 0)
  expect @latest().tags.has(@latest().reason)
  expect @latest().writer == @asked().writer and @latest().tags == @asked().tags
  expect @latest().subject == subject_told(@asked().text)
}

// Opens a complaint, which has to quote the contradicted cutting that's most like the latest one.
fn Scrapbook.note_complaint(edit self, at: Int, block: Str) {
  earlier = @cuttings[at]
  expect @quoted is none and @subscribers >= 200 and @is_contradicted(earlier)
  rivals = @cuttings.filter(cutting => @is_contradicted(cutting))
  expect rivals.map(it => it.tags.count(tag => @latest().tags.has(tag))).max()
    == earlier.tags.count(tag => @latest().tags.has(tag))

  // There's a speech unless this week has a reply for all, and it's true of this case.
  is_answered = @for_all is some(reply)
    and not (reply.to_int() is some(key) and earlier.tags.has(@latest().tags[key - 1]))
  expect block.ends_with(" asks the same about No. {at + 1}.") == is_answered
  @quoted = at
  @accusation = block
}

// The accuser quotes both columns truly, after any word of why they ask in full.
fn Scrapbook.note_accusation(edit self, block: Text, before: [Text]) {
  at = position_in(block, ",")
  earlier = @cuttings[at]
  expect block.contains("You told {earlier.writer}, in No. {at + 1}, \"{earlier.ruling}.\"")
  expect block.contains("for {@latest().writer}, and yet now you say \"{@latest().advice}.\"")
  @note_complaint(at, block)
  expect (before + [block]).last_items(@speech().size) == @speech()
}

// Someone "asks the same", and the next paragraph gives that same person the reply for all.
fn Scrapbook.note_repeat(edit self, question: Str, reception: Str) {
  at = position_in(question, ".")
  @note_complaint(at, question)
  reply = copy (@for_all else panic("nothing was said to all"))
  expect reception.contains(question.cut_text(" asks the same").0)
  @note_reply(at, reply, reception)
}

// The mail waits for every complaint to be settled. Two readers write, unless there's a kind of
// trouble for which nobody could find a column.
fn Scrapbook.note_mail(edit self, page: [Text]) {
  expect not @cuttings.any(cutting => @is_contradicted(cutting)) and @subscribers >= 200
  @for_all = none

  readers = page.count(block => kind_of(block) == :readers_result)
  cases = every_case()
  is_all_covered = detail_tags[0].all(trouble => {
    cases.any(tags => tags[0] == trouble and @closest(tags) is not none)
  })

  expect readers == 2 or (readers < 2 and not is_all_covered)
}

fn Scrapbook.note_writers_result(edit self, block: Str) {
  expect block.starts_with("{@asked().writer} took") and tags_in(block) == @asked().tags
  @note_result(block, @latest())
}

fn Scrapbook.note_readers_result(edit self, block: Str) {
  at = position_in(block, " without")
  expect @closest(tags_in(block)) == at
  check_analogy(block, @cuttings[at])
  @note_story(block.cut_text(" followed No. ").0, between(block, "] ", " You told"))
  @note_result(block, @cuttings[at])
}

// The writer did as the column said, and the verdict, the story and the subscribers all agree.
fn Scrapbook.note_result(edit self, block: Str, followed: Cutting) {
  story = story_told(block)
  expect story.deeds == [followed.advice]
  if block.contains("It went well.") {
    expect story.joys == [followed.advice] and story.regrets.is_empty() and not story.is_disaster
    @tally(block, 10)
  } else {
    expect story.joys.is_empty() and story.regrets is [blamed] and tags_in(block).has(blamed)
    expect block.contains(if story.is_disaster { "It was a disaster." } else { "It went badly." })
    @tally(block, if story.is_disaster { -15 } else { -5 })
  }

  steps_off = if story.is_disaster { 2 } else { story.regrets.size }
  blamed = story.regrets.first()
  @results.push(Result {
    tags: tags_in(block),
    advice: followed.advice,
    steps_off,
    blamed,
    is_after_change: @has_changed,
  })
}

// Nobody tells a story twice, or has two about a mother-in-law or two about a father-in-law.
fn Scrapbook.note_story(edit self, writer: Str, story: Str) {
  parent = ["mother-in-law", "father-in-law"].first_where(it => story.contains(it))
  topic: (Text, Text) = (writer, parent else subject_told(story))
  expect not @topics.has(topic)
  @topics.push(topic)
}

// A reader quotes the column that they followed, and says truly how it bears on their own trouble.
fn check_analogy(block: Str, followed: Cutting) {
  opening = between(block, "] ", " You told")
  expect facts_told(opening) == tags_in(block)[..1]

  subject = subject_told(opening)
  because = ", because {clause_of(followed.reason)}"
  bearing = if not tags_in(block).has(followed.reason) {
    ".\" Your reason doesn't fit me"
  } else if subject == followed.subject {
    "{because},\" and it might have been my own letter"
  } else {
    "{because}.\" What goes for {followed.subject} goes for {subject}"
  }

  expect block.contains("You told {followed.writer} \"{followed.advice}{bearing},")
}

// The last page

pub fn Scrapbook.check_last_page(self, page: [Text]) {
  @check_reproaches(page)
  @check_code(page)
  @check_last_word(page)
}

fn Scrapbook.citation(self, at: Int) -> Text {
  mark = if @cuttings[at].mark is some(it) { ", {it.name}" } else { "" }
  "{@cuttings[at].writer} (No. {at + 1}{mark})"
}

// All that the code should say about a ruling, after its number.
fn Scrapbook.article(self, ruling: Str) -> Text {
  sources = List.filled_by(@cuttings.size, at => at).filter(at => @cuttings[at].ruling == ruling)
  standing = sources.filter(at => @cuttings[at].mark is none)
  first = @cuttings[sources[0]]
  mark = if standing.is_empty() { " (repealed)" } else { "" }
  var text = "{mark}. Where {clause_of(first.reason)}, {first.advice}. \"{first.maxim}\" "
    + "So told to {sources.map(at => @citation(at)).join(", ")}."

  replies = @replies.filter(it => it.ruling == ruling)
  for position, reply in replies {
    departure = "{@citation(reply.week)} was told \"{@cuttings[reply.week].advice}.\""
    text += match reply.said {
      :exception(tag) => {
        contrary = standing.filter(at => @cuttings[at].tags.has(tag)).map(at => "No. {at + 1}")
        but_see = if contrary.is_empty() { "" } else { " But see {contrary.join(", ")}." }
        " - Except where {clause_of(tag)}: {departure}{but_see}"
      }
      :withdrawal => {
        is_last = not replies[position + 1..].any(it => it.said == :withdrawal)
        names = standing.map(at => "No. {at + 1}").join(", ")
        restored = if is_last and not standing.is_empty() { " Restored by {names}." } else { "" }
        " - Taken back when {departure}{restored}"
      }
      :silence => " - Yet {departure} No difference from No. {reply.quoted + 1} was shown."
      :changed_times => " - Times have changed since No. {reply.quoted + 1}."
    }
  }

  text
}

// The code has every column and every reply, and nothing else.
fn Scrapbook.check_code(self, blocks: [Text]) {
  rulings = Set.of(@cuttings.map(it => it.ruling)).keys()
  expect blocks.filter(block => block.starts_with("Article "))
    == List.filled_by(rulings.size, at => "Article {at + 1}{@article(rulings[at])}")
}

// The code only calls a departure unexplained where the player left that very pair of columns so.
fn Scrapbook.check_reproaches(self, blocks: [Text]) {
  for article in blocks.filter(block => block.starts_with("Article ")) {
    for note in article.split_text(" - ").filter(it => it.starts_with("Yet ")) {
      ruling = between(article, ". Where ", ". ")
      week = position_in(note.replace(", withdrawn", "").replace(", outdated", ""), ")")
      reproach = note.cut_text(".\" ").1 else panic("no reproach in {note}")
      concerned = @replies.filter(reply => {
        earlier = @cuttings[reply.quoted]
        reply.week == week
          and reply.said != :changed_times
          and ruling == "{clause_of(earlier.reason)}, {earlier.advice}"
          and (not reproach.contains("No. ") or position_in(reproach, " ") == reply.quoted)
      })

      expect concerned.map(reply => reply.said) == [:silence]
    }
  }
}

// Reads the three details that Mrs. Abbott names after the words `lead`.
fn read_secret(block: Str, lead: Str) -> Secret {
  told = between(block, lead, "Nobody cares about the rest.")
  secret = Secret {
    chief: detail_meant(between(told, " whether ", ".")),
    second: detail_meant(between(told, "After that, whether ", " and ")),
    third: detail_meant(between(told, " and whether ", ".")),
  }

  expect Set.of([secret.chief, secret.second, secret.third]).size == 3
  secret
}

// The second mind follows from the first. Between them, they decide every plea.
fn Scrapbook.check_change(self, was: Secret, now: Secret) {
  ignored = [1, 2, 3, 4, 5].filter(at => at != was.chief and at != was.second and at != was.third)
  expect now == Secret { chief: ignored[Int(@town % 2)], second: was.chief, third: was.second }
  for plea in @pleas {
    cutting = @cuttings[plea.about]
    was_right = cutting.advice == advice_words[was.firmness(cutting.tags)]
    is_right = cutting.advice == advice_words[now.firmness(cutting.tags)]
    expect plea.was_accepted == (was_right and not is_right)
  }
}

// Returns the right advice's position in `advice_words`.
fn Secret.firmness(self, tags: [Text]) -> Int {
  total = [@chief, @chief, @second, @third].count(at => tags[at] == detail_tags[at][1])
  [0, 0, 1, 2, 2][total]
}

// Once the secret is out, every result of the season has to make sense.
fn Secret.check_result(self, result: Result) {
  given = advice_words.find(result.advice) else panic("what is {result.advice}?")
  shortfall = @firmness(result.tags) - given
  expect result.steps_off == shortfall.abs()
  if result.blamed is some(tag) {
    side = if shortfall > 0 { 1 } else { 0 }
    expect [@chief, @second, @third].any(at => detail_tags[at][side] == tag)
  }
}

fn every_case() -> List<List<Text>> {
  var cases: List<List<Text>> = [[]]
  for tags in detail_tags {
    cases = cases.flat_map(case => tags.map(tag => case + [tag]))
  }

  cases
}

fn Scrapbook.check_last_word(self, blocks: [Text]) {
  [totals, confession, send_off] = blocks.last_items(3) else panic("the last page is short")
  lead = if @has_changed { "Since the new minister, it is" } else { "What matters here is" }
  secret = read_secret(confession, lead)
  first_secret = if @has_changed {
    read_secret(confession, "What mattered here was")
  } else {
    secret
  }

  if @has_changed { @check_change(first_secret, secret) }
  for result in @results {
    judge = if result.is_after_change { secret } else { first_secret }
    judge.check_result(result)
  }

  served = every_case().count(tags => {
    @closest(tags) is some(at) and @cuttings[at].advice == advice_words[secret.firmness(tags)]
  })

  expect totals.starts_with(
    "You leave the Bugle with {@subscribers} subscribers. Of the 96 troubles"
  )
  expect totals.ends_with("give the right advice for {served}.")
  expect send_off.contains("tide tables") == (@subscribers < 200)
  expect @subscribers < 200 or @cuttings.size == 12
}
