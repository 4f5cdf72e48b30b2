// The lines that `cabinet run` accepts.
import ./entries { Contents }
import ./layout { Page, max_page_bytes }
import ./records { RecordNumber, RecordText }

pub type Request =
  | add(Contents)
  | set(Page, Contents)
  | put(Page, Contents)
  | free(Page)
  | get(Page)
  | append(RecordText)
  | read(from: RecordNumber, count: Size?)
  | records
  | commit
  | commit_durable
  | sync
  | abort
  | status
  | crash

pub type Mistake =
  | unknown_request
  | bad_page_number
  | bad_range
  | page_too_long
  | record_too_long
  | line_too_long
  | uncommitted

pub Mistake is Shown {
  fn text(self) -> LogLine {
    match self {
      :unknown_request => "expected add, set, put, free, get, append, read, records, commit, commit durable, sync, abort, status or crash"
      :bad_page_number => "expected a page's number"
      :bad_range => "expected a record's number, and perhaps a count"
      :page_too_long => "a page holds at most {max_page_bytes} bytes"
      :record_too_long => "a record holds at most {max_page_bytes} bytes"
      :line_too_long =>
        "the line is too long; a page or a record holds at most {max_page_bytes} bytes"
      :uncommitted => "the input ended before a commit, so its last edits were dropped"
    }
  }
}

// A page's contents or a record's text are the rest of the line, whatever its bytes are.
pub fn parse(line: [u8]) -> Request {
  (word, after_word) = line.cut(' ')
  rest = after_word else []
  match word {
    "add" => :add(text_of(rest, :page_too_long))
    "set" => {
      (number, contents) = rest.cut(' ')
      :set(number_of(number, :page), text_of(contents else [], :page_too_long))
    }
    "put" => {
      (number, contents) = rest.cut(' ')
      :put(number_of(number, :page_to_put), text_of(contents else [], :page_too_long))
    }
    "free" => :free(number_of(rest, :page))
    "get" => :get(number_of(rest, :page))
    "append" => :append(text_of(rest, :record_too_long))
    "read" => {
      (from, count) = rest.cut(' ')
      :read(number_of(from, :read_bound), count.map(digits => number_of(digits, :read_bound)))
    }
    else => match line {
      "records" => :records
      "commit" => :commit
      "commit durable" => :commit_durable
      "sync" => :sync
      "abort" => :abort
      "status" => :status
      "crash" => :crash
      else => fail Mistake.unknown_request
    }
  }
}

// Each kind of number in a request has its own mistake. One that's too large for a Size is beyond
// every store or record, and so is the largest that isn't, so it may be read as that.
table NumberKind | mistake: Mistake | may_be_too_large: Bool {
  page           | :bad_page_number | false
  page_to_put    | :bad_page_number | true
  read_bound     | :bad_range       | true
}

fn number_of(digits: [u8], kind: NumberKind) -> Size {
  number = digits.parse_size_clamped() else fail kind.mistake
  is_too_large = number == Size.largest() and digits.parse_digits(10) != number
  if is_too_large and not kind.may_be_too_large { fail kind.mistake }
  number
}

// A page's contents and a record's text have the same limit.
fn text_of(bytes: [u8], too_long: Mistake) -> Contents {
  if bytes.size > max_page_bytes { fail too_long }
  copy bytes
}

expect parse("add  a b ") == :add(copy " a b ".bytes)
expect parse("set 7 a b") == :set(7, copy "a b".bytes)
expect parse("add") == :add([]) and parse("set 7") == :set(7, [])
expect parse("add " + "x".repeat(4080)) is :add(_)
expect parse("add " + "x".repeat(4081)) fails Mistake.page_too_long

expect parse(
  each("get", "get -1", "free 1 2", "set x", "get 9223372036854775807")
) fails Mistake.bad_page_number

expect parse("get {1 << 56}") == :get(1 << 56)
expect parse(each("get", "free", "set") + " {(1 << 56) + 1}") fails Mistake.bad_page_number
expect parse("put {(1 << 56) + 1}") == :put(1 << 56, [])

expect parse("put 7  a b ") == :put(7, copy " a b ".bytes) and parse("put 007") == :put(7, [])
expect parse("put 7 " + "x".repeat(4080)) is :put(7, _)
expect parse("put 7 " + "x".repeat(4081)) fails Mistake.page_too_long
expect parse(each("put", "put x", "put -1 a", "put +1 a", "put  1 a")) fails Mistake.bad_page_number

expect parse("append  a b ") == :append(copy " a b ".bytes) and parse("append") == :append([])
expect parse("append " + "x".repeat(4080)) is :append(_)
expect parse("append " + "x".repeat(4081)) fails Mistake.record_too_long
expect parse("read 0") == :read(0, none) and parse("read 7 0") == :read(7, 0)
expect parse("read 1 99999999999999999999") == :read(1, 1 << 56)

expect parse(
  each("read", "read x", "read -1", "read +1", "read 1 ", "read  1", "read 1 -1", "read 1 2 3")
) fails Mistake.bad_range

expect parse(each("commit durably", "sync 1", "records 1", "ADD a")) fails Mistake.unknown_request
