// The lines that `cabinet run` accepts.
import ./entries { Contents }
import ./layout { Page, max_page_bytes }
import ./records { RecordNumber, RecordText }

pub type Request =
  | add(Contents)
  | set(Page, Contents)
  | put(Page, Contents)
  | free(Page)
  | get(Page)
  | append(RecordText)
  | read(from: RecordNumber, count: Size?)
  | records
  | commit
  | commit_durable
  | sync
  | abort
  | status
  | crash

pub type Mistake =
  | unknown_request
  | bad_page_number
  | bad_range
  | too_long
  | record_too_long
  | line_too_long
  | uncommitted

pub Mistake is Shown {
  fn text(self) -> LogLine {
    match self {
      :unknown_request => "expected add, set, put, free, get, append, read, records, commit, commit durable, sync, abort, status or crash"
      :bad_page_number => "expected a page's number"
      :bad_range => "expected a record's number, and perhaps a count"
      :too_long => "a page holds at most {max_page_bytes} bytes"
      :record_too_long => "a record holds at most {max_page_bytes} bytes"
      :line_too_long =>
        "the line is too long; a page or a record holds at most {max_page_bytes} bytes"
      :uncommitted => "the input ended before a commit, so its last edits were dropped"
    }
  }
}

// A page's contents or a record's text are the rest of the line, whatever its bytes are.
pub fn parse(line: [u8]) -> Request {
  (word, after_word) = line.cut(' ')
  rest = after_word else []
  match word {
    "add" => :add(contents_of(rest))
    "set" => {
      (number, contents) = rest.cut(' ')
      :set(page_of(number), contents_of(contents else []))
    }
    "put" => {
      // A number that's too large for a Size is beyond every store, as is the largest that isn't.
      (number, contents) = rest.cut(' ')
      page = number.parse_size_clamped() else fail Mistake.bad_page_number
      :put(page, contents_of(contents else []))
    }
    "free" => :free(page_of(rest))
    "get" => :get(page_of(rest))
    "append" => :append(text_of(rest))
    "read" => {
      (from, count) = rest.cut(' ')
      :read(bound_of(from), if count is some(digits) { bound_of(digits) } else { none })
    }
    else => match line {
      "records" => :records
      "commit" => :commit
      "commit durable" => :commit_durable
      "sync" => :sync
      "abort" => :abort
      "status" => :status
      "crash" => :crash
      else => fail Mistake.unknown_request
    }
  }
}

fn page_of(digits: [u8]) -> Page {
  number = digits.parse_digits(10) else fail Mistake.bad_page_number
  Size.of(number) else fail Mistake.bad_page_number
}

fn contents_of(bytes: [u8]) -> Contents {
  if bytes.size > max_page_bytes { fail Mistake.too_long }
  copy bytes
}

fn text_of(bytes: [u8]) -> RecordText {
  if bytes.size > max_page_bytes { fail Mistake.record_too_long }
  copy bytes
}

// A number that's too large for a Size is beyond every record, and so is the largest that isn't.
fn bound_of(digits: [u8]) -> Size { digits.parse_size_clamped() else fail Mistake.bad_range }

expect parse("add  a b ") == :add(copy " a b ".bytes)
expect parse("set 7 a b") == :set(7, copy "a b".bytes)
expect parse("add") == :add([]) and parse("set 7") == :set(7, [])
expect parse("add " + "x".repeat(4080)) is :add(_)
expect parse("add " + "x".repeat(4081)) fails Mistake.too_long

expect parse(
  each("get", "get -1", "free 1 2", "set x", "get 9223372036854775807")
) fails Mistake.bad_page_number

expect parse("put 7  a b ") == :put(7, copy " a b ".bytes) and parse("put 007") == :put(7, [])
expect parse("put 7 " + "x".repeat(4080)) is :put(7, _)
expect parse("put 7 " + "x".repeat(4081)) fails Mistake.too_long
expect parse(each("put", "put x", "put -1 a", "put +1 a", "put  1 a")) fails Mistake.bad_page_number

expect parse("append  a b ") == :append(copy " a b ".bytes) and parse("append") == :append([])
expect parse("append " + "x".repeat(4080)) is :append(_)
expect parse("append " + "x".repeat(4081)) fails Mistake.record_too_long
expect parse("read 0") == :read(0, none) and parse("read 7 0") == :read(7, 0)
expect parse("read 1 99999999999999999999") == :read(1, 1 << 56)

expect parse(
  each("read", "read x", "read -1", "read +1", "read 1 ", "read  1", "read 1 -1", "read 1 2 3")
) fails Mistake.bad_range

expect parse(each("commit durably", "sync 1", "records 1", "ADD a")) fails Mistake.unknown_request
