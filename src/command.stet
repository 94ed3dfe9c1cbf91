// What a typed line means. Whether it suits the moment is for the desk to say.
import ./archive { Advice }
import ./game { Answer }
import ./situation { Detail }

pub type Command =
  | advice(Advice)
  | detail(Detail)
  | advice_and_detail(Advice, Detail)
  | withdraw
  | keep_silent
  | answer_all(Answer)
  | times(Int)
  | times_for_quoted
  | code
  | columns
  | read(Int)
  | look
  | help
  | quit

pub table advice_key(advice: Advice) -> Str {
  :let_go     => "a"
  :quiet_word => "b"
  :foot_down  => "c"
}

pub fn detail_key(detail: Detail) -> Text { "{Int(detail) + 1}" }

// Case doesn't matter, and nor do spaces outside a number, so "B 3" and "b3" are the same.
pub fn parse(line: Str) -> Command? {
  lower = line.trim().lower_ascii()
  if lower.strip_prefix("read") is some(number) { return :read(try number.trim().to_int()) }
  if lower.strip_prefix("times") is some(number) { return :times(try number.trim().to_int()) }

  typed = lower.words().list().join("")
  if typed.strip_prefix("all") is some(rest) { return :answer_all(try parse_answer(rest)) }
  parse_word(typed)
}

fn parse_word(typed: Str) -> Command? {
  match typed {
    "w" | "withdraw" => :withdraw
    "s" | "silence" => :keep_silent
    "t" => :times_for_quoted
    "code" => :code
    "columns" => :columns
    "" | "look" => :look
    "help" | "?" => :help
    "quit" => :quit
    else => parse_choice(typed)
  }
}

fn parse_answer(typed: Str) -> Answer? {
  match try parse_word(typed) {
    :detail(detail) => :distinguish(detail)
    :withdraw => :withdraw
    :keep_silent => :keep_silent
    else => none
  }
}

fn parse_choice(typed: Str) -> Command? {
  if parse_detail(typed) is some(detail) { return :detail(detail) }
  advice = try Advice.all.first_where(it => typed.starts_with(advice_key(it)))
  rest = typed.trim_prefix(advice_key(advice))
  if rest.is_empty() { :advice(advice) } else { :advice_and_detail(advice, try parse_detail(rest)) }
}

fn parse_detail(typed: Str) -> Detail? { Detail.all.first_where(it => detail_key(it) == typed) }

test "choices and commands" {
  expect parse("a") == :advice(:let_go)
  expect parse(" 6 ") == :detail(:gossip)
  expect parse(each("C 3", "c3")) == :advice_and_detail(:foot_down, :promise)
  expect parse("Read 12") == :read(12)
  expect parse(each("Times 3", "times3")) == :times(3)
  expect parse(" T") == :times_for_quoted
  expect parse("code") == :code
  expect parse("") == :look
}

test "all comes before a detail, a withdrawal or silence, and nothing else" {
  expect parse(each("all 3", "ALL3", " a l l\t3 ")) == :answer_all(:distinguish(:promise))
  expect parse(each("all w", "All Withdraw")) == :answer_all(:withdraw)
  expect parse(each("alls", "all silence")) == :answer_all(:keep_silent)
  expect parse("all " + each("", "t", "times 1", "0", "7", "a", "b3", "w s", "quit", "all 3"))
    is none
}

test "anything else means nothing" {
  expect parse(each("d", "0", "7", "a7", "ab", "3a", "read", "read x", "cod", "é")) is none
  expect parse(each("times", "times x", "time 1", "t 1", "t1")) is none
  expect parse(each("read", "times") + " 99999999999999999999") is none
}

test "asking for two columns doesn't ask for a third" { expect parse("read 1 2") is none }

test "a number is only ever one that was typed" (numbers: List<u8>) {
  (word, gap) = (each("", "b", "all", "read", "times"), each(" ", "\t "))
  understood: Int? = match parse(word + gap + numbers.map(it => "{it}").join(gap)) {
    some(:read(number)) | some(:times(number)) => number
    some(:detail(detail)) | some(:advice_and_detail(_, detail)) => Int(detail) + 1
    some(:answer_all(:distinguish(detail))) => Int(detail) + 1
    else => none
  }

  is_meaningful = numbers is [number] and (word is "read" | "times" or 1 <= number <= 6)
  expect understood == if is_meaningful { Int(numbers[0]) } else { none }
}
